import ./pictures { week_of }

test "a summary expands to finer slots, and a day that it leaves out is empty" {
  summary = Summary { groups: [Group { days: [:tuesday], spans: [morning] }] }
  expect summary.expand(180) == week_of("........ ..aa....")
  expect summary.expand(720) fails :misfit(:tuesday, :between_slots(morning))
}

test "a day can't be in two groups" {
  summary = Summary {
    groups: [Group { days: Day.all, spans: [morning] }, Group { days: [:friday], spans: [] }],
  }

  expect summary.expand(60) fails :repeated_day(:friday)
}
