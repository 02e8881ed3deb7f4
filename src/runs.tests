import ./pictures { week_of }

const half_day = Paint { name: "a", min_minutes: 12 * 60 }

test "a run across midnight or the week's end is one run" {
  expect slivers(week_of("...a a... .... .... .... .... ...."), half_day).is_empty()
  expect slivers(week_of("a... .... .... .... .... .... ...a"), half_day).is_empty()
}

test "another paint ends a run" {
  week = week_of("ab.. .... aa.. .... .... .... ..ba")
  expect slivers(week, half_day).is_empty()
  expect slivers(week, Paint { ..half_day, min_minutes: 12 * 60 + 1 })
    == [Run { start: 8, length: 2 }, Run { start: 27, length: 2 }]
}

test "only a full week meets a minimum of a week" {
  paint = Paint { name: "a", min_minutes: 7 * 24 * 60 }
  expect slivers(week_of("a a a a a a a"), paint).is_empty()
  expect slivers(week_of("a a . a a a a"), paint) == [Run { start: 3, length: 6 }]
}
