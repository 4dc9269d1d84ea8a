// Locks on names, for where a row's lock won't do. Each lasts until its transaction ends.
import sql
import server/db { Tx }

pub type Lock = admins | reference(Text) | calendar(Text)
pub type Mode = together | alone

// Other builds may be running on the same database, so no key may change.
pub fn Lock.key(self) -> sql.Fragment<Lock> {
  name: Text = match self {
    :admins => " admins"
    :reference(reference) => " trade {reference}"
    :calendar(code) => " calendar {code}"
  }

  "hashtextextended(current_schema() || {name}, 0)"
}

pub fn acquire(edit tx: Tx, lock: Lock, mode: Mode) {
  _ = match mode {
    :together => tx.one<Text>("select pg_advisory_xact_lock_shared({lock.key()})::text")
    :alone => tx.one<Text>("select pg_advisory_xact_lock({lock.key()})::text")
  }
}

// Returns false where `acquire` would wait.
pub fn try_acquire(edit tx: Tx, lock: Lock, mode: Mode) -> Bool {
  match mode {
    :together => tx.one<Bool>("select pg_try_advisory_xact_lock_shared({lock.key()})") == true
    :alone => tx.one<Bool>("select pg_try_advisory_xact_lock({lock.key()})") == true
  }
}
