fn span(start_hour: Int, end_hour: Int, paint: Str) -> Span {
  Span { start: start_hour * 60, end: end_hour * 60, paint }
}

test "neighboring slots of one paint make one span" {
  slots: List<Text?> = ["eco", "eco", none, "eco", "warm", "warm"]
  spans = [span(0, 8, "eco"), span(12, 16, "eco"), span(16, 24, "warm")]
  expect from_slots(slots, 240, day_start: 0) == spans
  expect to_slots(spans, 240, day_start: 0) == slots
}

test "spans of one paint may overlap, in any order" {
  slots: List<Text?> = ["eco", "eco", "eco", none]
  expect to_slots([span(6, 18, "eco"), span(0, 12, "eco")], 360, day_start: 0) == slots
}

test "a span isn't rounded to fit the slots" {
  misfit = each(span(1, 6, "eco"), span(0, 7, "eco"))
  expect to_slots([misfit], 360, day_start: 0) fails :between_slots(misfit)
}

test "two paints can't share a slot" {
  warm = span(6, 18, "warm")
  expect to_slots([span(0, 12, "eco"), warm], 360, day_start: 0) fails :overlaps_other_paint(warm)
}
