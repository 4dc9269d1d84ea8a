// What a start does with ADMIN_NAME and ADMIN_PASSWORD, and when it warns about them.
import json
import keys { FakeKeys }
import server/scenarios { Checkpoint, TestClient, anonymous, as_user, checkpoint, start }
import ./desk { hire, password_of, signed_in, try_password, with_server }

with scenarios, Keys, KeyChecks = FakeKeys.with_keys([("DATABASE_URL", "".bytes)])

const first_password: Text = password_of("admin")

type Warning = not_working | not_added | other(Text)

fn warnings_in(log: [Text]) -> List<Warning> {
  log.filter(line => line.contains("WARNING")).map(line => {
    if line.contains("no working admin has the admin's name") { return Warning.not_working }
    if line.contains("the admin can't be added") { Warning.not_added } else { Warning.other(line) }
  })
}

// Restarts the server, which has to go on serving, and returns its warnings.
fn start_as(name: Str, password: Str = first_password) -> List<Warning> {
  since = checkpoint()
  start(["ADMIN_NAME={name}", "ADMIN_PASSWORD={password}"])
  expect anonymous().get("/healthz").status() == 200
  warnings_in(since.log_lines())
}

fn admin_named(name: Str) -> TestClient {
  as_user(name).with_login(try_password(name, first_password))
}

fn account_names() -> List<Text> {
  listed = signed_in("admin").get("/accounts")
  List.filled_by(listed.int_at("items.size"), at => listed.text_at("items.{at}.name"))
}

// Disables the account that's listed at this position, and returns the status.
fn disable(admin: TestClient, at: Int) -> Int {
  admin.post("/accounts/{admin.get("/accounts").text_at("items.{at}.id")}/disable", "").status()
}

test "neither a restart nor a second copy warns about an admin who works" {
  with_server(() => {
    expect Checkpoint {}.was_logged("audit: begins")
      and warnings_in(Checkpoint {}.log_lines()) == []
    expect start_as("admin") == []
    expect start_as("ADMIN") == []

    since = checkpoint()
    scenarios.main_host().start_service("ADMIN_NAME=admin PORT=8091")
    expect anonymous().get("/healthz").status() == 200
    expect anonymous().with_port(8091).get("/healthz").status() == 200
    expect warnings_in(since.log_lines()) == []
    expect account_names() == ["admin"]
  })
}

test "a restart with another password, or none, doesn't warn or change the admin's" {
  with_server(() => {
    expect start_as("admin", "another password") == []
    expect start_as("admin", "") == []  // An empty setting counts as one that isn't set.
    expect try_password("admin", first_password).status() == 200
    expect try_password("admin", "another password").status() == 401
  })
}

test "a start as an earlier admin doesn't warn, or put them back on top" {
  with_server(() => {
    for name in ["second", "second", "admin"] { expect start_as(name) == [] }
    expect account_names() == ["admin", "second"]
    expect disable(admin_named("admin"), 1) == 403
    expect disable(admin_named("second"), 0) == 204
  })
}

test "a start as a disabled admin warns, and leaves them disabled" {
  with_server(() => {
    expect start_as("second") == []
    expect disable(admin_named("second"), 0) == 204
    expect start_as("admin") == [:not_working]
    expect try_password("admin", first_password).status() == 403
    expect start_as("second") == []
  })
}

test "a start as a clerk or an auditor warns, and leaves their role and password" {
  role = each("clerk", "auditor")
  with_server(() => {
    _ = hire("ann", role)
    expect start_as("ann") == [:not_working]
    expect try_password("ann", password_of("ann")).text_at("role") == role
    expect try_password("ann", first_password).status() == 401
  })
}

test "a start warns if its new admin can't be added" {
  with_server(() => {
    expect start_as("second", "x") == [:not_added]
    expect account_names() == ["admin"]
  })
}
