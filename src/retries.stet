// What's tried again, and for how long. Every call only reads, so it's always safe to repeat.
//
// Three things can be worth another try: getting no answer within 60 s, a refusal for a rate limit,
// and a fault, which is any other response with one of `retried_statuses`.
//
// A call to the provider gets five tries in all, whichever of those ends them. Its web.Client does
// all of that, and stops sooner if it's told not to retry, or to wait over 310 s in all.
//
// A lookup has to outlast a rate limit, so each of the three has its own count. It's given up on
// after five calls in a row with no answer, or after five faults, or after five refusals in a row
// once waiting is no longer worthwhile. A web.Client can only keep one count, so the inventory's
// keeps the first, and `Setbacks` keeps the other two.
import backoff
import error
import web

pub const timeout = 60s
const max_tries = 5
const retried_statuses: List<u16> = [429, 500, 502, 503, 504]

// The wait before another try doubles from the first of these to the second.
const first_delay = 500ms
const max_delay = 2s

// A fault that asks for a longer wait than this isn't tried again.
const max_wait_after_fault = (timeout + max_delay) * max_tries

// A refusal may not say how long to wait.
const least_wait_after_refusal = 1s

// Only time tells a strict limit from a service that will never answer. One that asks for a second
// at a time has to be given up on within a minute.
const patience = 50s

// This is all that the inventory's client does by itself.
pub fn after_no_answer() -> web.Retry {
  web.Retry { max_attempts: max_tries, statuses: [], first_delay, max_delay }
}

// This is what the provider's does.
pub fn after_any_setback() -> web.Retry {
  web.Retry { ..after_no_answer(), statuses: retried_statuses }
}

// One lookup's faults, and its refusals since it began or last had a fault.
pub unique type Setbacks { faults: backoff.Backoff, refusals: Size = 0, since: MonotonicTime }

pub fn Setbacks.new() -> Setbacks {
  faults = backoff.Backoff.new(max_tries, first_delay, max_delay)
  Setbacks { faults, since: Clock.monotonic() }
}

// Fails with `e` unless the lookup should be tried again. After a fault, this waits until it may
// be. After a refusal, it returns how long to wait, since that applies to the other lookups too.
pub fn Setbacks.count(edit self, e: error.Error) -> Duration? {
  if is_refusal(e) {
    @refusals += 1
    is_worth_waiting = e.wait() > 0s and Clock.monotonic() - @since < patience
    if @refusals >= max_tries and not is_worth_waiting { fail e }
    return max(e.wait(), least_wait_after_refusal)
  }

  if not is_fault(e) or e.wait() > max_wait_after_fault { fail e }
  if not @faults.wait(at_least: e.wait()) { fail e }

  // A fault shows that the limit does let calls through.
  @refusals = 0
  @since = Clock.monotonic()
  none
}

// This is a 429, or a 503 or a 507 that asks for a wait.
fn is_refusal(e: error.Error) -> Bool { e.source is :peer and e.cause is :busy }

fn is_fault(e: error.Error) -> Bool {
  status_in(e) is some(status) and retried_statuses.has(status)
}

// A client's error has the status that the service sent as its `code`, and not as its `status`.
fn status_in(e: error.Error) -> u16? { u16.of(try e.code.to_int()) }
