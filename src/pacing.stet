// Makes many calls to a service that may have a rate limit. Several go at once until one is
// refused. The rest then go one at a time, since calls that compete can keep each other out.
import backoff
import error
import tasks
import ./service

const calls_at_once = 4

// Only time tells a strict limit from a service that will never answer. One that asks for a second
// at a time has to be given up on within a minute.
const patience = 50s

// A 429 may not say how long to wait.
const least_wait = 1s

// Once a call has been refused, `end` is when the service may be called again.
type Pause { end: MonotonicTime? = none }

shared port Pauses = Pause { has_begun, extend, time_left }

fn Pause.has_begun(self) -> Bool { @end is not none }
fn Pause.extend(edit self, end: MonotonicTime) { @end = max(@end else end, end) }
fn Pause.time_left(self, now: MonotonicTime) -> Duration { max((@end else now) - now, 0s) }

// Returns each item's answer, in order. The calls have to be safe to repeat, and their client must
// leave it to this to try again after any status.
pub fn map<X: Any, T: Owned>(items: [X], call: concurrent fn(X) -> T fails error.Error) -> List<T> {
  with Pauses = Pause {} {
    early = tasks.map(items, max_tasks: calls_at_once, item => {
      keep_trying(is_alone: false, () => call(item))
    })

    var answers = List<T>()
    for at, first in take early {
      answer = first else keep_trying(is_alone: true, () => call(items[at]))
      answers.push(answer else panic("a call that's alone is answered, or fails"))
    }

    answers
  }
}

// Unless the call is alone, this returns none once it or another has been refused. Refusals and
// faults are counted apart, and a fault shows that the limit does let calls through.
fn keep_trying<T: Owned>(is_alone: Bool, call: fn() -> T fails error.Error) -> T? {
  var faults = backoff.Backoff.new(service.max_tries, service.first_delay, service.max_delay)
  var refusals = 0, since = Clock.monotonic()
  while is_alone or not Pauses.has_begun() {
    left = Pauses.time_left(Clock.monotonic())
    if left > 0s and tasks.sleep(left) is not :woke { fail error.other("it was interrupted") }
    return call() catch e {
      if is_refusal(e) {
        refusals += 1
        is_worth_waiting = e.wait() > 0s and Clock.monotonic() - since < patience
        if refusals >= service.max_tries and not is_worth_waiting { fail e }
        Pauses.extend(Clock.monotonic() + max(e.wait(), least_wait))
      } else {
        if not (is_fault(e) and faults.wait(at_least: e.wait())) { fail e }
        refusals = 0
        since = Clock.monotonic()
      }

      continue
    }
  }

  none
}

// This is a 429, or a 503 or a 507 that asks for a wait.
fn is_refusal(e: error.Error) -> Bool { e.source is :peer and e.cause is :busy }

// Whether a client would try again after this. It wouldn't wait longer than all its tries may take.
fn is_fault(e: error.Error) -> Bool {
  service.retried_statuses.any(status => e.code == "{status}")
    and e.wait() <= (service.timeout + service.max_delay) * service.max_tries
}
