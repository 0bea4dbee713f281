import ./samples { charge, expect_empty_as_missing, expect_null_as_missing, hour }

fn header(total: Amount) -> Header { Header { revision: "r1", currency: "USD", total } }
fn page(charges: List<Charge>) -> Page { Page { revision: "r1", charges } }

test "pages are joined in order" {
  pages = [page([charge("a", "vm", 5)]), page([]), page([charge("b", none, -1.25)])]
  expect assemble(header(3.75), pages).charges.map(line => line.id) == ["a", "b"]
  expect assemble(header(0), [page([])]).charges.is_empty()
}

test "pages that aren't one whole bill are refused" {
  first = page([charge("a", "vm", 5)])
  expect assemble(header(5), [first, Page { revision: "r2", charges: [] }]) fails :mixed_revisions
  expect assemble(header(10), [first, first]) fails :repeated_charge("a")
  expect assemble(header(15), [
    first,
    page([charge("b", "vm", 5), charge("a", "db", 5)]),
  ]) fails :repeated_charge("a")
  expect assemble(header(4.99), [first]) fails :wrong_total(_, _)
  expect assemble(header(5.01), [first]) fails :wrong_total(_, _)
}

test "a bill too large to divide is refused, even if its credits cancel its charges" {
  most = charge("a", "vm", 90_000_000_000_000_000)
  expect assemble(header(90_000_000_000_000_000), [page([most])]).charges.size == 1
  expect assemble(header(0), [
    page([most, charge("b", "db", -90_000_000_000_000_000)]),
  ]) fails :too_large
}

test "a charge has whole cents, and doesn't end before it starts" {
  line = `{"id":"a","start":"2026-12-01T00:00:00Z","end":"2026-12-01T11:00:00+01:00","amount":1.5}`
  expect json.decode<Charge>(line) == charge("a", none, 1.5)
  expect json.try_decode<Charge>(line.replace("1.5", "1.505")) is none
  expect json.try_decode<Charge>(line.replace("1.5", "9.1e16")) is none
  expect json.try_decode<Charge>(line.replace("12-01T11", "11-01T11")) is none
}

test "any field of the provider's that may be left out may be null" {
  line = Charge { ..charge("a", "vm", 5), description: "Compute" }
  expect_null_as_missing(json.encode(line), text => json.try_decode<Charge>(text))
  expect_null_as_missing(
    json.encode(Page { ..page([line]), next: "abc" }),
    text => json.try_decode<Page>(text),
  )
  expect_null_as_missing(json.encode(header(5)), text => json.try_decode<Header>(text))
}

test "any name or time of the provider's that's empty reads as if it were left out" {
  line = charge("a", "vm", 5)
  expect_empty_as_missing(json.encode(line), text => json.try_decode<Charge>(text))
  expect_empty_as_missing(
    json.encode(Page { ..page([line]), next: "abc" }),
    text => json.try_decode<Page>(text),
  )
  expect_empty_as_missing(json.encode(header(5)), text => json.try_decode<Header>(text))
}

test "a required name can't be empty, nor a required list null" {
  expect json.try_decode<Charge>(json.encode(charge("c1", "vm", 5)).replace("c1", "")) is none
  expect json.try_decode<Header>(json.encode(header(5)).replace(each("r1", "USD"), "")) is none
  expect json.try_decode<Page>(`{"revision":"","charges":[]}`) is none
  expect json.try_decode<Page>(`{"revision":"r1","charges":null}`) is none
}

test "the bill's time includes its end only if a one-time charge falls on it" {
  lines = [charge("a", "vm", 1, 4, 9), charge("b", none, 1, 2, 3), charge("c", "vm", 1, 9, 9)]
  expect time_of(lines[..2]) == Span { first: hour(2), last: hour(9) - 1us }
  expect time_of(lines) == Span { first: hour(2), last: hour(9) }
  expect time_of(lines[2..]) == Span { first: hour(9), last: hour(9) }
}
