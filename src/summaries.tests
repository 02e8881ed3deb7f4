import ./pictures { picture_of, week_of }

const morning = Span { start: 6 * 60, end: 12 * 60, paint: "a" }

test "days that match are grouped, even if they're apart" {
  expect Summary.of(week_of(".a.. .a.. .abb .a.. .... .... .a..")).groups == [
    Group { days: [:monday, :tuesday, :thursday, :sunday], spans: [morning] },
    Group { days: [:wednesday], spans: [morning, Span { start: 720, end: 1440, paint: "b" }] },
    Group { days: [:friday, :saturday], spans: [] },
  ]
}

test "a summary expands to finer slots, and a day that it leaves out is empty" {
  summary = Summary { groups: [Group { days: [:tuesday], spans: [morning] }] }
  expect summary.expand(180) == week_of("........ ..aa....")
  expect summary.expand(720) fails :misfit(:tuesday, :between_slots(morning))
}

test "a day can't be in two groups" {
  summary = Summary {
    groups: [
      Group { days: Day.all.map(day => day), spans: [morning] },
      Group { days: [:friday], spans: [] },
    ],
  }

  expect summary.expand(60) fails :repeated_day(:friday)
}

test "a summary is saved as JSON" {
  picture = ".a.. .a.. .a.. .a.. .a.. .... ...."
  saved = `{"groups":[{"days":["monday","tuesday","wednesday","thursday","friday"],`
    + `"spans":[{"start":360,"end":720,"paint":"a"}]},{"days":["saturday","sunday"],"spans":[]}]}`
  expect json.encode(Summary.of(week_of(picture))) == saved
  expect picture_of(json.decode<Summary>(saved).expand(360)) == picture
  expect json.try_decode<Summary>(saved.replace("720", each("360", "0", "1441"))) is none
}
