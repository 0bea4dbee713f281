import ./samples { expect_empty_as_missing, expect_null_as_missing, hour, owned }

test "a resource's id can't be null or empty, nor its history null" {
  resource = SentResource { id: "logs", history: [json.encode_raw(owned("infra"))] }
  expect_null_as_missing(resource)
  expect_empty_as_missing(resource)
  expect json.try_decode<SentResource>(each(`{"id":"logs"}`, `{"history":[]}`)) is none
}

test "a period whose times can't be read is refused, however old it may be" {
  sent = each(
    `null`,
    `{"end":"2025-11-20T00:00:00Z"}`,
    `{"start":"","end":"2025-11-20T00:00:00Z"}`,
    `{"start":"2027-02-01T00:00:00Z","end":"never"}`,
    `{"start":"2027-02-01T00:00:00Z","start":"2027-02-02T00:00:00Z"}`,
  )
  time = Span { first: hour(0), last: hour(9) }
  expect read_period("vm", json.decode<RawJson>(sent), time) fails
}
