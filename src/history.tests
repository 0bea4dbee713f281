import ./samples { hour, owned }

type Hour = Int where 0 <= it <= 6

// With so few hours, periods often tie, nest and overlap. A length of none is one that never ends.
test "a search finds what reading every period would" (spans: List<(Hour, Hour?)>) {
  periods = List.filled_by(spans.size, at => {
    (start, length) = spans[at]
    owned("t{at}", start, length.map(hours => start + hours))
  })

  history = History(periods)
  changes = periods.map(period => period.start) + periods.filter_map(period => period.end)

  for number in -1..14 {
    at = hour(number)
    current = periods.filter(period => period.start <= at < (period.end else hour(99)))
    expect history.count_at(at) == current.size
    if current is [only] { expect history.only_period_at(at) == only }
    expect history.next_change(at, hour(10))
      == (changes.filter(change => at < change < hour(10)).min() else hour(10))
  }
}
