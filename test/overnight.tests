// Hours that go past midnight, on a grid whose days start at 06:00.

import json
import weekpaint {
  BlockedTime, CalendarTime, Cell, Day, Key, Paint, Painter, Rules, Summary, SummaryError,
}
import ./helpers { at, draw, opened, through_json }

const from_six = Rules {
  slot_minutes: 30,
  paints: [Paint { name: "open", min_minutes: 60 }],
  day_start: 6 * 60,
}

fn drawn(rules: Rules, first: Cell, last: Cell) -> Painter {
  var painter = Painter.new(rules)
  draw(edit painter, first, last)
  painter
}

fn bar() -> Painter { drawn(from_six, at(:monday, 24), at(:saturday, 39)) }

test "a bar's week takes one stroke and one line" {
  expect bar().summary().lines() == ["Mon-Sat: 18:00-02:00 open"]

  var typed = Painter.new(from_six)
  for (key, times) in [
    (Key.later, 24),
    (Key.toggle, 1),
    (Key.later, 15),
    (Key.next_day, 5),
    (Key.toggle, 1),
  ] {
    for _ in 0..times { _ = typed.press_key(key) }
  }

  expect typed.week == bar().week
}

test "the small hours are in the grid day before" {
  week = bar().week
  expect week.cell_holding(CalendarTime { day: :sunday, minute: 119 }) == at(:saturday, 39)
  expect week.get(at(:saturday, 39)) == "open"
  expect week.cell_holding(CalendarTime { day: :monday, minute: 60 }) == at(:sunday, 38)
  expect week.get(at(:sunday, 38)) is none
  expect week.start_of(at(:sunday, 47)) == CalendarTime { day: :monday, minute: 330 }
}

test "a night shift is one run, and its end is a change of the day that starts then" {
  rules = Rules {
    ..from_six,
    paints: [Paint { name: "night", min_minutes: 480 }],
    slivers: :refuse,
    max_daily_changes: 2,
  }

  painter = drawn(rules, at(:monday, 32), at(:friday, 47))
  expect painter.summary().lines() == ["Mon-Fri: 22:00-06:00 night"]
  expect Day.all.map(day => painter.week.changes_on(day)) == [1, 2, 2, 2, 2, 1, 0]
}

test "a copy takes the whole night" {
  var painter = drawn(from_six, at(:friday, 24), at(:friday, 39))
  expect painter.copy_day(:friday, [:saturday]).is_empty()
  expect painter.summary().lines() == ["Fri-Sat: 18:00-02:00 open"]
}

test "a saved week's changes are counted by the new grid days" {
  rules = Rules { ..from_six, max_daily_changes: 2 }
  var painter = drawn(rules, at(:friday, 24), at(:friday, 35))
  draw(edit painter, at(:saturday, 8), at(:saturday, 19))
  expect painter.summary().lines() == ["Fri: 18:00-24:00 open", "Sat: 10:00-16:00 open"]
  expect opened(Rules { ..rules, day_start: 0 }, through_json(painter))
    == "Sat would have more than 2 changes"
}

test "a blocked time stays on its calendar day" {
  rules = Rules { ..from_six, blocked: [BlockedTime { days: [:monday], start: 60, end: 120 }] }
  cells = Day.all.flat_map(day => List.filled_by(48, slot => at(day, slot)))
  expect cells.filter(cell => rules.is_blocked(cell)) == [at(:sunday, 38), at(:sunday, 39)]
  expect drawn(rules, at(:sunday, 32), at(:sunday, 43)).summary().lines()
    == ["Sun: 22:00-01:00 open, 02:00-04:00 open (next day)"]
}

test "a sliver grows across the day start at the week's end" {
  expect drawn(from_six, at(:sunday, 47), at(:sunday, 47)).summary().lines()
    == ["Mon: 06:00-06:30 open", "Sun: 05:30-06:00 open (next day)"]
}

fn refused_click(day: Day, slot: Size) -> Text {
  _ = drawn(Rules { ..from_six, slivers: :refuse }, at(day, slot), at(day, slot)) catch violation {
    return "{violation}"
  }

  "none"
}

test refused_click {
  :friday, 38 => "open from Sat 01:00 would last less than 60 minutes"
  :friday, 35 => "open from Fri 23:30 would last less than 60 minutes"
  :sunday, 36 => "open from Mon 00:00 would last less than 60 minutes"
}

// The package wrote this for the bar's week before there were day starts.
const saved_at_midnight =
  `{"groups":[{"days":["monday"],"spans":[{"start":1080,"end":1440,"paint":"open"}]},`
    + `{"days":["tuesday","wednesday","thursday","friday","saturday"],"spans":[`
    + `{"start":0,"end":120,"paint":"open"},{"start":1080,"end":1440,"paint":"open"}]},`
    + `{"days":["sunday"],"spans":[{"start":0,"end":120,"paint":"open"}]}]}`

test "a saved week keeps its hours under another day start" {
  at_midnight = Painter.open(Rules { ..from_six, day_start: 0 }, through_json(bar())).summary()
  expect at_midnight.lines() == [
    "Mon: 18:00-24:00 open",
    "Tue-Sat: 00:00-02:00 open, 18:00-24:00 open",
    "Sun: 00:00-02:00 open",
  ]
  expect json.encode(at_midnight) == saved_at_midnight

  saved = json.decode<Summary>(saved_at_midnight)
  expect Painter.open(from_six, saved).week == bar().week
  expect Painter.open(Rules { ..from_six, day_start: 20 * 60 }, saved).summary().lines() == [
    "Mon-Fri: 20:00-02:00 open, 18:00-20:00 open (next day)",
    "Sat: 20:00-02:00 open",
    "Sun: 18:00-20:00 open (next day)",
  ]
}

test "a week that's painted all over goes from day start to day start" {
  expect drawn(from_six, at(:monday, 0), at(:sunday, 47)).summary().lines()
    == ["Mon-Sun: 06:00-06:00 open"]
}

test "a week doesn't open if its day start is inside a new slot" {
  painter = Painter.new(Rules { ..from_six, day_start: 390 })
  hourly = Rules { ..from_six, slot_minutes: 60, day_start: each(0, 360) }
  expect opened(hourly, through_json(painter)) == "the saved day start, 06:30, is inside a slot"
  expect Painter.open(hourly, painter.summary()) fails SummaryError.misfit(_, _)
}
