// Writes that may have to wait for a calendar's correction. They wait in memory, since each that
// waited in Postgres would hold one of the connections that the whole desk shares.
import error
import semaphore { Semaphore }
import tasks
import type_parts
import server/db { Tx }
import server/http { Input }
import server/marks
import server/repeats
import server/row_ids
import server/verbs { Caller }
import ./calendar_lock { Busy }

// This is the limit that any request has by default. But routes that state one have request slots
// of their own, so a queue can't use up the others'.
const time_limit = 30s

// Like `router.change`. If the handler finds its calendar busy, it's rolled back, and joins that
// calendar's queue. Only the first in the queue waits for the lock, and it then runs from the top.
pub fn change<W: Caller<Text>, A: record of Input, R: row_ids.Searchable + verbs.Outcome of db.Recorded>(
  edit router: http.Router<Text>,
  route: Route<W, A>,
  handler: pure fn(W, edit Tx, ..A) -> R fails error.Error | Busy allowing marks.InTx,
) {
  from handler

  router.with(http.Options { time_limit }, group => group.writes(route.planned, call => {
    W.enter(call.verified(), call.request)
    key = repeats.key_sent(call)
    var awaited: Busy? = none
    loop {
      return in_queue(awaited, () => {
        verbs.change_once<http.Router<Text>, W, A, R, Busy>(call, key, :optional, (caller, tx) => {
          if awaited is some(lock) { lock.wait(edit tx) }
          handler(caller, edit tx, ..call.inputs<A>())
        })
      }) catch Busy(busy) {
        awaited = busy
        continue
      }
    }
  }))
}

fn in_queue(awaited: Busy?, run: fn() -> http.Response fails error.Error | Busy) -> http.Response {
  busy = awaited else return run()
  semaphore.with_permit_from(
    request => Waiting.handle(busy.calendar, request),
    f: run,
  ) catch tasks.CancelReason(_) {
    fail error.unavailable("a calendar's correction didn't end in time")
  }
}

// These keep the order of arrival. server/slots takes turns by caller instead, and so could let one
// person's amendment undo another's later one.
pub data Queues { by_calendar: Map<Text, Semaphore> = Map() }
pub locked port Waiting = Queues { handle }

fn Queues.handle(edit self, calendar: Str, request: semaphore.Request) -> semaphore.Response {
  edit queue = @by_calendar.get_or_insert_by(calendar, () => Semaphore.new(1))
  response = queue.handle(request)
  if queue.is_idle() { _ = @by_calendar.swap_remove(calendar) }
  response
}

// A method and a path. It doesn't compile unless each `:name` is one of the handler's inputs.
pub type Route<W: Caller<Text>, A> { planned: read http.Planned<http.Writes, W.By> }

pub Route<W: Caller<Text>, A: record of Input> is FromLiteral<()> {
  fn plan(pieces: [Str], _known: [type_parts.Nothing?]) -> http.Planned<http.Writes, W.By>
      fails type_parts.Refused {
    http.plan<http.Writes, Text, W.By>(pieces[0], W.checks, http.taken_by<A>, role: W.role)
  }

  fn fill(plan: http.Planned<http.Writes, W.By>, .._holes: ()) -> Route<W, A> {
    Route { planned: plan }
  }
}
