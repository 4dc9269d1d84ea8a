// A calendar's lock, which lasts until the commit. Edits to trades share it, and a correction has
// it alone. It's on the name, since an endless stream of edits could share a row's lock, and keep a
// correction waiting for good.
import server/db { Tx }
import ./locks { Mode }

// The lock couldn't be had at once. `calendar_queue.change` catches this, and waits for it.
pub type Busy { pub readonly calendar: Text, mode: Mode }

// Keeps corrections out. It fails if one has begun, or is waiting to.
pub fn share(edit tx: Tx, code: Str) { take_or_fail(edit tx, code, :together) }

// Keeps everyone else out. It fails if anyone has the lock.
pub fn take_alone(edit tx: Tx, code: Str) { take_or_fail(edit tx, code, :alone) }

fn take_or_fail(edit tx: Tx, code: Str, mode: Mode) {
  if not locks.try_acquire(edit tx, :calendar(code), mode) { fail Busy { calendar: code, mode } }
}

// Waits for the lock, and takes it. The call that failed then succeeds in this transaction.
pub fn Busy.wait(self, edit tx: Tx) { locks.acquire(edit tx, :calendar(@calendar), @mode) }
