import ./pictures { week_of }

test "the lines join neighboring days, and leave out empty ones" {
  expect Summary.of(week_of(".a.. .a.. .a.. b.aa .a.. .... .a..")).lines()
    == ["Mon-Wed, Fri, Sun: 06:00-12:00 a", "Thu: 00:00-06:00 b, 12:00-24:00 a"]
  expect Summary.of(week_of("a a a a a a a")).lines() == ["Mon-Sun: 00:00-24:00 a"]
  expect Summary.of(Week.empty(60)).lines().is_empty()
}

test "a group with no days has no line" {
  summary = Summary { groups: [Group { days: [], spans: [morning] }] }
  expect summary.expand(360) == Week.empty(360)
  expect summary.lines() == []
}

// Reads a line back as a person would.
fn group_of(line: Str) -> Group {
  (days, hours) = line.cut_text(": ")
  Group {
    days: days.split_text(", ").list().flat_map(range => days_of(range)),
    spans: (hours else panic("a line has no hours")).split_text(", ").map(span => span_of(span)),
  }
}

fn span_of(text: Str) -> Span {
  start = minute_of(text[..5]) + if text.ends_with(" (next day)") { 1440 } else { 0 }
  end = minute_of(text[6..11])
  Span {
    start,
    end: if end > start { end } else { end + 1440 },
    paint: text[12..].trim_suffix(" (next day)"),
  }
}

fn days_of(range: Str) -> List<Day> {
  (first, last) = range.cut('-')
  copy Day.all[position_of(first)..position_of(last else first) + 1]
}

fn position_of(short_name: Str) -> Int {
  Day.all.find_where(day => day.short_name == short_name) else panic("a line doesn't name a day")
}

fn minute_of(time: Str) -> Int {
  (time[..2].to_int() else panic("no hour")) * 60 + (time[3..].to_int() else panic("no minute"))
}

type GroupNumber = Int where 0 <= it < 3

test "the lines say just what the summary expands to" (
  day_start: ClockMinute,
  group_of_day: [GroupNumber?; 7],
  times: [List<(minutes.Minute, minutes.Minute)>; 3],
) {
  summary = Summary {
    day_start,
    groups: List.filled_by(3, number => Group {
      days: Day.all.filter(day => group_of_day[Int(day)] == number),
      spans: times[number].filter(((a, b)) => a != b).map(((a, b)) => Span {
        start: day_start + min(a, b),
        end: day_start + max(a, b),
        paint: "paint {number}",
      }),
    }),
  }

  expect Summary { day_start, groups: summary.lines().map(line => group_of(line)) }.expand(1)
    == summary.expand(1)
}

fn line_from_six(monday: Str) -> Text {
  Summary.of(week_of(monday, day_start: 360)).lines().join("; ")
}

test line_from_six {
  "aaaa"      => "Mon: 06:00-06:00 a"
  "..a."      => "Mon: 18:00-24:00 a"
  "a.aa"      => "Mon: 06:00-12:00 a, 18:00-06:00 a"
  "..ab"      => "Mon: 18:00-24:00 a, 00:00-06:00 b (next day)"
  "...a a..." => "Mon: 00:00-06:00 a (next day); Tue: 06:00-12:00 a"
}
