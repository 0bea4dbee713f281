// Makes many calls to a service that may have a rate limit. Several go at once until one is
// refused. The rest then go one at a time, since calls that compete can keep each other out.
import backoff
import error
import tasks
import ./service

const calls_at_once = 4

// Only time tells a strict limit from a service that will never answer. One that asks for a second
// at a time has to be given up on within a minute.
const patience = 50s

// A 429 may not say how long to wait.
const least_wait = 1s

// The client must leave these to this module, or refusals would use up a call's tries.
pub const statuses: List<u16> = [429, 503]

// Once a call has been refused, `end` is when the service may be called again.
type Pause { end: MonotonicTime? = none }

shared port Pauses = Pause { has_begun, extend, time_left }

fn Pause.has_begun(self) -> Bool { @end is not none }
fn Pause.extend(edit self, end: MonotonicTime) { @end = max(@end else end, end) }
fn Pause.time_left(self, now: MonotonicTime) -> Duration { max((@end else now) - now, 0s) }

// Returns each item's answer, in order. The calls have to be safe to repeat.
pub fn map<X: Any, T: Owned>(items: [X], call: concurrent fn(X) -> T fails error.Error) -> List<T> {
  with Pauses = Pause {} {
    early = tasks.map(items, max_tasks: calls_at_once, item => call_if_free(() => call(item)))
    var answers = List<T>()
    for at, answer in take early { answers.push(answer else call_alone(() => call(items[at]))) }
    answers
  }
}

// Returns none if this call is refused, or another has been.
fn call_if_free<T: Owned>(call: fn() -> T fails error.Error) -> T? {
  if Pauses.has_begun() { return none }
  retry_while_down(call) catch e {
    if not is_refusal(e) { fail e }
    pause_after(e)
    none
  }
}

// Waits as told before each try. It gives up once it has had its usual tries, and has either been
// told no time to wait or run out of patience.
fn call_alone<T: Owned>(call: fn() -> T fails error.Error) -> T {
  began = Clock.monotonic()
  var tries = 0
  loop {
    left = Pauses.time_left(Clock.monotonic())
    if left > 0s and tasks.sleep(left) is not :woke { fail error.other("it was interrupted") }
    tries += 1
    return retry_while_down(call) catch e {
      is_worth_waiting = e.wait() > 0s and Clock.monotonic() - began < patience
      if not is_refusal(e) or (tries >= service.max_tries and not is_worth_waiting) { fail e }
      pause_after(e)
      continue
    }
  }
}

fn pause_after(refusal: error.Error) {
  Pauses.extend(Clock.monotonic() + max(refusal.wait(), least_wait))
}

fn is_refusal(e: error.Error) -> Bool { e.code == "429" or (e.code == "503" and e.wait() > 0s) }

// A 503 that asks for no wait isn't a rate limit, so it's tried again as other faults are.
fn retry_while_down<T>(call: fn() -> T fails error.Error) -> T {
  backoff.retry(
    call,
    should_retry: e => e.code == "503" and not is_refusal(e),
    max_attempts: service.max_tries,
    first_delay: service.first_delay,
    max_delay: service.max_delay,
  )
}
