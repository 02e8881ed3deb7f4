test "an error says where the summary is wrong" {
  span = Span { start: 545, end: 600, paint: "a" }
  expect "{SummaryError.repeated_day(:friday)}" == "Fri is in more than one group"
  expect "{SummaryError.misfit(:monday, :between_slots(span))}"
    == "Mon 09:05-10:00 a starts or ends inside a slot"
  expect "{SummaryError.misfit(:monday, :overlaps_other_paint(span))}"
    == "Mon 09:05-10:00 a overlaps another paint"
}

fn hourly_error(day_start: ClockMinute, saturday: [Span]) -> Text {
  summary = Summary { day_start, groups: [Group { days: [:saturday], spans: saturday }] }
  _ = summary.expand(60) catch error { return "{error}" }
  "none"
}

test "an error gives a span as its line would" {
  late = Span { start: 22 * 60, end: 27 * 60, paint: "a" }
  expect hourly_error(360, [Span { ..late, end: 25 * 60 + 15 }])
    == "Sat 22:00-01:15 a starts or ends inside a slot"
  expect hourly_error(360, [late, Span { start: 26 * 60, end: 28 * 60, paint: "b" }])
    == "Sat 02:00-04:00 b (next day) overlaps another paint"
}

test "a day start isn't rounded, even if the spans fit the slots" {
  expect hourly_error(390, []) == "the saved day start, 06:30, is inside a slot"
  expect hourly_error(390, [Span { start: 420, end: 480, paint: "a" }])
    == "the saved day start, 06:30, is inside a slot"
}
