// Makes many calls to a service that may have a rate limit. Several go at once until one is
// refused. The rest then go one at a time, since calls that compete can keep each other out.
import error
import tasks
import ./retries { Setbacks }

const calls_at_once = 4

// Once a call has been refused, `end` is when the service may be called again.
type Pause { end: MonotonicTime? = none }

shared port Pauses = Pause { has_begun, extend, time_left }

fn Pause.has_begun(self) -> Bool { @end is not none }
fn Pause.extend(edit self, end: MonotonicTime) { @end = max(@end else end, end) }
fn Pause.time_left(self, now: MonotonicTime) -> Duration { max((@end else now) - now, 0s) }

// Returns each item's answer, in order. `Setbacks` decides which calls are tried again.
pub fn map<X: Any, T: Owned>(items: [X], call: concurrent fn(X) -> T fails error.Error) -> List<T> {
  with Pauses = Pause {} {
    early = tasks.map(items, max_tasks: calls_at_once, item => try_with_others(() => call(item)))

    var answers = List<T>()
    for at, answer in take early { answers.push(answer else try_alone(() => call(items[at]))) }
    answers
  }
}

// Returns none once this call or another has been refused.
fn try_with_others<T: Owned>(call: fn() -> T fails error.Error) -> T? {
  var setbacks = Setbacks()
  while not Pauses.has_begun() {
    if try_once(edit setbacks, call) is some(answer) { return answer }
  }

  none
}

fn try_alone<T: Owned>(call: fn() -> T fails error.Error) -> T {
  var setbacks = Setbacks()
  loop {
    left = Pauses.time_left(Clock.monotonic())
    if left > 0s and tasks.sleep(left) is not :woke { fail error.other("it was interrupted") }
    return try_once(edit setbacks, call) else continue
  }
}

// Returns none if the call should be tried again.
fn try_once<T: Owned>(edit setbacks: Setbacks, call: fn() -> T fails error.Error) -> T? {
  call() catch e {
    if setbacks.count(e) is some(wait) { Pauses.extend(Clock.monotonic() + wait) }
    none
  }
}
