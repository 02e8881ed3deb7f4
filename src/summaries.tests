import ./pictures { week_of }

const morning = Span { start: 6 * 60, end: 12 * 60, paint: "a" }

test "days that match are grouped, even if they're apart" {
  expect Summary.of(week_of(".a.. .a.. .abb .a.. .... .... .a..")).groups == [
    Group { days: [:monday, :tuesday, :thursday, :sunday], spans: [morning] },
    Group { days: [:wednesday], spans: [morning, Span { start: 720, end: 1440, paint: "b" }] },
    Group { days: [:friday, :saturday], spans: [] },
  ]
}

test "a summary expands to finer slots, and a day that it leaves out is empty" {
  summary = Summary { groups: [Group { days: [:tuesday], spans: [morning] }] }
  expect summary.expand(180) == week_of("........ ..aa....")
  expect summary.expand(720) fails :misfit(:tuesday, :between_slots(morning))
}

test "a day can't be in two groups" {
  summary = Summary {
    groups: [Group { days: Day.all, spans: [morning] }, Group { days: [:friday], spans: [] }],
  }

  expect summary.expand(60) fails :repeated_day(:friday)
}

test "the lines join neighboring days, and leave out empty ones" {
  expect Summary.of(week_of(".a.. .a.. .a.. b.aa .a.. .... .a..")).lines()
    == ["Mon-Wed, Fri, Sun: 06:00-12:00 a", "Thu: 00:00-06:00 b, 12:00-24:00 a"]
  expect Summary.of(week_of("a a a a a a a")).lines() == ["Mon-Sun: 00:00-24:00 a"]
  expect Summary.of(Week.empty(60)).lines().is_empty()
}

test "a group with no days has no line" {
  summary = Summary { groups: [Group { days: [], spans: [morning] }] }
  expect summary.expand(360) == Week.empty(360)
  expect summary.lines() == []
}

// Reads a line back as a person would.
fn group_of(line: Str) -> Group {
  (days, hours) = line.cut_text(": ")
  Group {
    days: days.split_text(", ").list().flat_map(range => days_of(range)),
    spans: (hours else panic("a line has no hours")).split_text(", ").map(span => span_of(span)),
  }
}

fn span_of(text: Str) -> Span {
  start = minute_of(text[..5]) + if text.ends_with(" (next day)") { 1440 } else { 0 }
  end = minute_of(text[6..11])
  Span {
    start,
    end: if end > start { end } else { end + 1440 },
    paint: text[12..].trim_suffix(" (next day)"),
  }
}

fn days_of(range: Str) -> List<Day> {
  (first, last) = range.cut('-')
  copy Day.all[position_of(first)..position_of(last else first) + 1]
}

fn position_of(short_name: Str) -> Int {
  Day.all.find_where(day => day.short_name == short_name) else panic("a line doesn't name a day")
}

fn minute_of(time: Str) -> Int {
  (time[..2].to_int() else panic("no hour")) * 60 + (time[3..].to_int() else panic("no minute"))
}

type GroupNumber = Int where 0 <= it < 3

test "the lines say just what the summary expands to" (
  day_start: ClockMinute,
  group_of_day: [GroupNumber?; 7],
  times: [List<(minutes.Minute, minutes.Minute)>; 3],
) {
  summary = Summary {
    day_start,
    groups: List.filled_by(3, number => Group {
      days: Day.all.filter(day => group_of_day[Int(day)] == number),
      spans: times[number].filter(((a, b)) => a != b).map(((a, b)) => Span {
        start: day_start + min(a, b),
        end: day_start + max(a, b),
        paint: "paint {number}",
      }),
    }),
  }

  expect Summary { day_start, groups: summary.lines().map(line => group_of(line)) }.expand(1)
    == summary.expand(1)
}

test "an error says where the summary is wrong" {
  span = Span { start: 545, end: 600, paint: "a" }
  expect "{SummaryError.repeated_day(:friday)}" == "Fri is in more than one group"
  expect "{SummaryError.misfit(:monday, :between_slots(span))}"
    == "Mon 09:05-10:00 a starts or ends inside a slot"
  expect "{SummaryError.misfit(:monday, :overlaps_other_paint(span))}"
    == "Mon 09:05-10:00 a overlaps another paint"
}

fn line_from_six(monday: Str) -> Text {
  Summary.of(week_of(monday, day_start: 360)).lines().join("; ")
}

test line_from_six {
  "aaaa"      => "Mon: 06:00-06:00 a"
  "..a."      => "Mon: 18:00-24:00 a"
  "a.aa"      => "Mon: 06:00-12:00 a, 18:00-06:00 a"
  "..ab"      => "Mon: 18:00-24:00 a, 00:00-06:00 b (next day)"
  "...a a..." => "Mon: 00:00-06:00 a (next day); Tue: 06:00-12:00 a"
}

fn hourly_error(day_start: ClockMinute, saturday: [Span]) -> Text {
  summary = Summary { day_start, groups: [Group { days: [:saturday], spans: saturday }] }
  _ = summary.expand(60) catch error { return "{error}" }
  "none"
}

test "an error gives a span as its line would" {
  late = Span { start: 22 * 60, end: 27 * 60, paint: "a" }
  expect hourly_error(360, [Span { ..late, end: 25 * 60 + 15 }])
    == "Sat 22:00-01:15 a starts or ends inside a slot"
  expect hourly_error(360, [late, Span { start: 26 * 60, end: 28 * 60, paint: "b" }])
    == "Sat 02:00-04:00 b (next day) overlaps another paint"
}

test "a day start isn't rounded, even if the spans fit the slots" {
  expect hourly_error(390, []) == "the saved day start, 06:30, is inside a slot"
  expect hourly_error(390, [Span { start: 420, end: 480, paint: "a" }])
    == "the saved day start, 06:30, is inside a slot"
}
