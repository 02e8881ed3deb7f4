// Opening a saved week under a painter's rules, and why one doesn't open.

import tasks
import weekpaint {
  ClockMinute, Day, DayMinute, Group, Paint, Painter, Rules, Span, Summary, SummaryError, Violation,
  Week,
}
import ./helpers { four_slots, open, opened, thermostat, thermostat_with_minimums }

test "a saved week has to fit the slots and keep the rules" {
  expect open(four_slots, "c...") fails Violation.unknown_paint("c")
  expect open(four_slots, "a.......") fails SummaryError.misfit(:monday, _)
  expect open(four_slots, "a....... c.......") fails Violation.unknown_paint("c")
}

fn warm(start: DayMinute, end: DayMinute) -> Span { Span { start, end, paint: "warm" } }

test "a week with a run that's too short opens only with a lower minimum" {
  saved = Summary {
    groups: [
      Group { days: Day.all[..5], spans: [warm(390, 510)] },
      Group { days: [:saturday], spans: [warm(600, 630)] },
    ],
  }

  expect opened(thermostat_with_minimums, saved)
    == "warm from Sat 10:00 would last less than 60 minutes"
  expect opened(Rules { ..thermostat, paints: [Paint { name: "warm", min_minutes: 30 }] }, saved)
    == "Mon-Fri: 06:30-08:30 warm; Sat: 10:00-10:30 warm"
}

test "a group may list a day twice, and overlap spans of one paint" {
  group = Group { days: [:monday, :monday], spans: [warm(420, 540), warm(360, 480)] }
  expect opened(thermostat_with_minimums, Summary { groups: [group] }) == "Mon: 06:00-09:00 warm"
}

const hourly = Rules { ..thermostat_with_minimums, slot_minutes: 60 }

fn misfit_day_start(saved: Summary) -> ClockMinute? {
  _ = Painter.open(hourly, saved) catch SummaryError(error) { return error.misfit_day_start() }
  panic("it opened")
}

test "a day start inside a slot is a misfit on Monday, which gives that day start" {
  saved = Summary.of(Week.empty(30, day_start: 390))
  expect Painter.open(hourly, saved) fails SummaryError.misfit(:monday, :between_slots(_))
  expect misfit_day_start(saved) == 390
}

test "a span that starts inside a slot isn't taken for a day start" {
  saved = Summary { groups: [Group { days: [:monday], spans: [warm(390, 480)] }] }
  expect opened(hourly, saved) == "Mon 06:30-08:00 warm starts or ends inside a slot"
  expect misfit_day_start(saved) is none
}

// Opening a week of one-minute slots takes about 1 MB.
const small_memory = tasks.Limits { memory: 16 << 20 }

test "a long name that no paint has is refused without filling memory" {
  name = "x".repeat(50_000)
  saved = Summary {
    groups: [Group { days: Day.all, spans: [Span { start: 0, end: 1440, paint: name }] }],
  }

  rules = Rules { ..four_slots, slot_minutes: 1 }
  expect tasks.isolated(
    limits: small_memory,
    () => Painter.open(rules, saved),
  ) fails Violation.unknown_paint(name)
}

type Hour = Int where 0 <= it < 24
type SavedPaint = a | b | unknown
data SavedSpan { first: Hour, last: Hour, paint: SavedPaint }
data SavedGroup { days: List<Day>, spans: List<SavedSpan> } where spans.size <= 4
type SavedGroups = List<SavedGroup> where it.size <= 4

fn summary_of(groups: [SavedGroup], unknown_name: Str) -> Summary {
  Summary {
    groups: groups.map(group => Group {
      days: group.days,
      spans: group.spans.map(span => Span {
        start: min(span.first, span.last) * 60,
        end: max(span.first, span.last) * 60 + 60,
        paint: if span.paint is :unknown { unknown_name } else { span.paint.name },
      }),
    }),
  }
}

fn opened_week(rules: Rules, saved: Summary) -> Week? {
  Painter.open(rules, saved).week catch _ { none }
}

test "any saved week is opened or refused in little memory, however long its names" (
  groups: SavedGroups,
) {
  rules = Rules { ..four_slots, slot_minutes: 1 }
  saved = summary_of(groups, "x".repeat(100_000))
  expect tasks.isolated(limits: small_memory, () => opened_week(rules, saved))
    == opened_week(rules, summary_of(groups, "x"))
}

const warm_morning = Group { days: [:monday], spans: [warm(360, 480)] }

fn noon(days: [Day], paint: Str) -> Group {
  Group { days, spans: [Span { start: 600, end: 720, paint }] }
}

test "an unknown paint is reported before a repeated day, or a day start inside a slot" {
  groups: List<Group> = [warm_morning, noon([:monday], "hot")]
  expect opened(thermostat, Summary {
    day_start: each(0, 15),
    groups: each(groups, groups.reversed()),
  }) == "there's no paint named hot"
}

test "a repeated day is reported if its paints are known" {
  expect opened(thermostat, Summary { groups: [warm_morning, noon([:monday], "eco")] })
    == "Mon is in more than one group"
}

test "an unknown paint in a group with no days is ignored" {
  expect opened(thermostat, Summary { groups: [warm_morning, noon([], "hot")] })
    == "Mon: 06:00-08:00 warm"
}

// There are few days, so that groups often share one.
type SomeDay = monday | thursday | sunday
type Days = List<SomeDay> where it.size <= 2
type Name = warm | eco | hot | cold
type Names = List<Name> where it.size <= 2
type NamedGroups = List<(Days, Names)> where it.size <= 4

test "the unknown paint that's named is on the earliest day, and then first in the file" (
  groups: NamedGroups,
  has_misfit_day_start: Bool,
) {
  saved = Summary {
    day_start: if has_misfit_day_start { 15 } else { 0 },
    groups: groups.map(((days, names)) => Group {
      days: days.filter_map(day => Day.from_name(day.name)),
      spans: names.map(name => Span { start: 600, end: 720, paint: name.name }),
    }),
  }

  var unknown = List<(Int, Name)>()
  for (days, names) in groups {
    first_day = days.map(day => Int(day)).min() else continue
    for name in names {
      if name is not (:warm | :eco) { unknown.push((first_day, name)) }
    }
  }

  // The sort is stable, so those of one day stay in the file's order.
  if unknown.sorted_by(((day, _)) => day).first() is some((_, name)) {
    expect opened(thermostat, saved) == "there's no paint named {name.name}"
  } else {
    expect not opened(thermostat, saved).contains("no paint")
  }
}
