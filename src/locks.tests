import keys { FakeKeys }
import server/scenarios
import ./desk { stored, with_server }

with scenarios, Keys, KeyChecks = FakeKeys.with_keys([("DATABASE_URL", "".bytes)])

test "each lock has the key that earlier builds give it" {
  with_server(() => {
    for (lock, name) in [
      (Lock.admins, "public admins"),
      (Lock.reference("T-1"), "public trade T-1"),
      (Lock.calendar("GB"), "public calendar GB"),
    ] {
      expect stored("select {lock.key().untyped}") == stored("select hashtextextended({name}, 0)")
    }
  })
}
