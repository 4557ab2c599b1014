fn date(text: Str) -> Date { Date.parse(text) else panic("{text} isn't a date") }

fn ticks(first: Str, last: Str) -> Text {
  Span { first: date(first), last: date(last) }.ticks().map(day => "{day}").join(" ")
}

expect ticks("2027-03-01", "2027-03-01") == "2027-03-01"
expect ticks("2027-03-01", "2027-03-06") == "2027-03-01 2027-03-03 2027-03-05"
expect ticks("2026-11-15", "2027-02-10") == "2026-12-01 2027-01-01 2027-02-01"

test "any span has from one to six labels" (length: u16) {
  span = Span {
    first: date("2026-01-02"),
    last: date("2026-01-02").plus_days(length % 4_000) else never,
  }

  expect 1 <= span.ticks().size <= 6
}

test "the points axis ends at a round number above the highest total" {
  (points, top) =
    each<(Points, Int)>((0, 2), (2.5, 3), (6_001, 8_000), (10_000, 10_000), (10_001, 20_000))
  day = date("2027-03-01")
  expect ceiling([Snapshot { day, points: [points] }, Snapshot { day, points: [0] }]) == top
}

test "a band is flat while nobody has any points" {
  day = date("2027-03-01")
  corners = band([Snapshot { day, points: [0, 0] }], 1, Span { first: day, last: day }, :share)
  expect corners == [(0.0, 100.0), (100.0, 100.0), (100.0, 100.0), (0.0, 100.0)]
}
