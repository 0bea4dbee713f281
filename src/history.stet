// One resource's periods, arranged so that any moment is found by a binary search. A history may
// have a period for every minute, and is searched for each of those.
import ./inventory { Period, in_force }

// `periods` are in order of their starts, and `ends` has their ends in order. `longest[i]` is the
// position of the period that ends last among those up to and including `i`.
pub type History { pub readonly periods: List<Period>, ends: List<Moment>, longest: List<Size> }
  claim every i in 0..@periods.size {
    every j in 0..i { @periods[j].start <= @periods[i].start }
  }
  claim @ends.is_sorted() and is_permutation(@ends, ends_of(@periods))
  claim @longest.size == @periods.size and every i, last in @longest {
    last <= i and every j in 0..=i { not outlasts(@periods[j], @periods[last]) }
  }

pub fn History.new(take given: List<Period>) -> History {
  claim is_permutation(result.periods, old given)

  var periods = given
  periods.sort_by(period => period.start)

  var longest = List<Size>()
  for at, period in periods {
    before = longest.last() else at
    longest.push(if outlasts(period, periods[before]) { at } else { before })
  }

  ends = ends_of(periods).sorted()
  History { periods, ends, longest }
}

fn ends_of(periods: [Period]) -> List<Moment> { periods.filter_map(period => period.end) }

fn outlasts(period: Period, other: Period) -> Bool {
  other.end is some(other_end) and not (period.end is some(end) and end <= other_end)
}

fn History.started_by(self, at: Moment) -> Size {
  claim result <= @periods.size
    and every i, period in @periods { (i < result) == (period.start <= at) }

  @periods.partition_point(period => period.start <= at)
}

fn History.ended_by(self, at: Moment) -> Size {
  claim result <= @ends.size and every i, end in @ends { (i < result) == (end <= at) }

  @ends.partition_point(end => end <= at)
}

// Returns how many periods are in force at that moment.
pub fn History.count_at(self, at: Moment) -> Int {
  claim result == in_force(@periods, at).size

  started = @started_by(at)
  ended = @ended_by(at)
  proof counts_a_prefix(@periods, started, period => period.start <= at)
  proof counts_a_prefix(@ends, ended, end => end <= at)
  proof started_less_ended(@periods, at)
  started - ended
}

// Returns the period that's in force. Of those that have started, it's the one that ends last.
pub fn History.only_period_at(self, at: Moment) -> read Period {
  proved require in_force(@periods, at).size == 1
  claim identical(result, in_force(@periods, at)[0])

  @periods[@longest[@started_by(at) - 1]]
}

// Returns when a period next starts or ends, or `limit` if that's sooner.
pub fn History.next_change(self, after: Moment, limit: Moment) -> Moment {
  claim result <= limit and (result > after or result == limit)
  claim every period in @periods {
    not after < period.start < result and not (period.end is some(end) and after < end < result)
  }

  next_start = @periods.get(@started_by(after))?.start else limit
  next_end = @ends.get(@ended_by(after)) else limit
  min(min(next_start, next_end), limit)
}

proof fn counts_a_prefix<T: Exact>(items: [T], size: Int, is_counted: fn(T) -> Bool) {
  require 0 <= size <= items.size, every i, item in items { (i < size) == is_counted(item) }
  claim items.count(is_counted) == size

  if items.size > 0 { counts_a_prefix(items[1..], max(size - 1, 0), is_counted) }
}

proof fn started_less_ended(periods: [Period], at: Moment) {
  claim in_force(periods, at).size
    == periods.count(period => period.start <= at)
      - periods.filter_map(period => period.end).count(end => end <= at)

  if periods.size > 0 { started_less_ended(periods[..periods.size - 1], at) }
}
