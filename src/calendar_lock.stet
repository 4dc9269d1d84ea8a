// A calendar's lock, which lasts until the commit. Edits to trades share it, and a correction has
// it alone. It's on the name, since an endless stream of edits could share a row's lock, and keep a
// correction waiting for good.
import sql
import server/db { Tx }

// The lock couldn't be had at once. `calendar_queue.change` catches this, and waits for it.
pub type Busy { pub readonly calendar: Text, is_for_correction: Bool }

fn key(code: Str) -> sql.Fragment<Busy> {
  "hashtextextended(current_schema() || ' calendar ' || {code}, 0)"
}

// Keeps corrections out. It fails if one has begun, or is waiting to.
pub fn share(edit tx: Tx, code: Str) {
  if tx.one<Bool>("select pg_try_advisory_xact_lock_shared({key(code)})") != true {
    fail Busy { calendar: code, is_for_correction: false }
  }
}

// Keeps edits and other corrections out. It fails if any has begun.
pub fn take_alone(edit tx: Tx, code: Str) {
  if tx.one<Bool>("select pg_try_advisory_xact_lock({key(code)})") != true {
    fail Busy { calendar: code, is_for_correction: true }
  }
}

// Waits for the lock, and takes it. The call that failed then succeeds in this transaction.
pub fn Busy.wait(self, edit tx: Tx) {
  _ = if @is_for_correction {
    tx.one<Text>("select pg_advisory_xact_lock({key(@calendar)})::text")
  } else {
    tx.one<Text>("select pg_advisory_xact_lock_shared({key(@calendar)})::text")
  }
}
