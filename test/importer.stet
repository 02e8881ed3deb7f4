// A program that mustn't panic, and uses the package with just the checks that README.md lists.
// importer.sh proves it in a project of its own.

must not panic
must terminate

import json
import weekpaint {
  BlockedTime, CalendarTime, Cell, ClockMinute, Day, DayMinute, Group, Key, Minute, Paint, Painter,
  Paints, Preview, Rules, RunMinutes, SlotMinutes, Span, Summary, SummaryError, Violation, Week,
}

const rules = Rules { slot_minutes: 30, paints: [Paint { name: "warm", min_minutes: 60 }] }

// These name every failure and case that there was before day starts, so a new one would break
// them.
fn reopen(painter: Painter) -> Painter fails SummaryError | Violation {
  Painter.open(rules, painter.summary())
}

fn day_of(error: SummaryError) -> Day {
  match error {
    :repeated_day(day) => day
    :misfit(day, :between_slots(_)) | :misfit(day, :overlaps_other_paint(_)) => day
  }
}

fn start_days_at(minutes: Int, saved: Painter) {
  moved = rules.with_day_start(minutes) else return
  week = Painter.open(moved, saved.summary()).week
  cell = week.cell_holding(CalendarTime { day: :monday, minute: 60 })
  _ = week.get(cell)
  _ = week.start_of(cell)
}

// Given only the painter, this reads every cell that it can give, from each week that it can give.
fn read_every_cell(painter: Painter) {
  read_from(painter, painter.week)
  read_from(painter, painter.preview().week)
  read_from(painter, painter.preview_copy(:monday, Day.all).week)
  read_from(painter, painter.preview_fill().week)
}

fn read_from(painter: Painter, week: Week) {
  require week.slot_minutes == painter.week.slot_minutes

  if painter.block() is some(block) {
    for day in block.days {
      for slot in block.first_slot..=block.last_slot { _ = week.get(Cell { day, slot }) }
    }
  }

  if painter.stroke is some(stroke) { _ = week.get(stroke.first) }
  _ = week.get(painter.cursor)
  _ = week.get(painter.rules.nearest_cell(0, Clock.now().seconds()))
  for cell in painter.preview().adjusted { _ = week.get(cell) }
  for cell in painter.preview_copy(:monday, Day.all).adjusted { _ = week.get(cell) }
  for cell in painter.preview_fill().adjusted { _ = week.get(cell) }
}

// A release that's refused leaves the week alone, and one with no stroke is never refused.
fn rely_on_release(edit painter: Painter) {
  before = painter.week
  _ = painter.release() catch _ {
    if painter.week != before { panic("a refused stroke changed the week") }
  }

  painter.cancel()
  _ = painter.release() catch _ { panic("no stroke was refused") }
}

// These three build each public value from unknown ones, with just the checks that README.md lists.
fn unknown_rules(a: Int, b: Int, names: [Text]) -> Rules? {
  min_minutes = try RunMinutes.of(a)
  (start, end) = (try Minute.of(a), try Minute.of(b))
  if start == end or start >= 1440 { return none }

  at_midnight = Rules {
    slot_minutes: try SlotMinutes.of(a),
    paints: try Paints.of(names.map(name => Paint { name, min_minutes })),
    blocked: [BlockedTime { days: Day.all, start, end }],
    max_daily_changes: try Size.of(b),
  }

  moved = try at_midnight.with_day_start(b)
  slot_minutes = try SlotMinutes.of(b)
  if moved.day_start % slot_minutes != 0 { return none }

  _ = Week.empty(slot_minutes, moved.day_start)
  Rules { ..moved, slot_minutes }
}

fn unknown_summary(a: Int, b: Int, paint: Text) -> Summary? {
  (start, end, day_start) = (try DayMinute.of(a), try DayMinute.of(b), try ClockMinute.of(a))
  if start >= end { return none }

  span = Span { start, end, paint }
  _ = BlockedTime { days: [], start: 0, end: try Minute.of(span.end) }
  if not span.is_in_day(day_start) { return none }

  Summary { day_start, groups: [Group { days: Day.all, spans: [span] }] }
}

fn unknown_cell(edit painter: Painter, n: Int) -> Preview? {
  _ = painter.week.cell_holding(CalendarTime { day: :monday, minute: try ClockMinute.of(n) })
  cell = Cell { day: :monday, slot: try Size.of(n) }
  if not painter.week.has(cell) { return none }

  _ = painter.week.get(cell)
  _ = painter.week.start_of(cell)
  _ = painter.week.day(cell.day)[cell.slot]
  _ = painter.rules.is_blocked(cell)
  painter.press(cell)
  painter.drag(cell)
  Preview { week: painter.week, adjusted: [cell], violation: none }
}

fn main() {
  var painter = Painter.new(rules)
  painter.choose("warm")
  painter.press(painter.rules.nearest_cell(3, 99))
  painter.drag(painter.rules.nearest_cell(5, 20))
  preview = painter.preview()
  for cell in preview.adjusted { _ = preview.week.get(cell) }
  for slot in 0..preview.week.slots_per_day() {
    _ = painter.rules.is_blocked(Cell { day: :monday, slot })
  }

  for cell in painter.release() { _ = painter.week.get(cell) }
  for cell in painter.copy_day(:thursday, Day.all) { _ = painter.week.get(cell) }
  filled = painter.preview_fill()
  for cell in filled.adjusted { _ = filled.week.get(cell) }
  for cell in painter.fill() { _ = painter.week.get(cell) }
  for key in Key.all {
    for cell in painter.press_key(key) { _ = painter.week.get(cell) }
  }

  painter.cancel()
  _ = Painter.open(rules, painter.summary()).summary().lines()
  _ = Painter.open(rules, json.decode<Summary>(json.encode(painter.summary())))
  _ = Painter.open(rules, Summary.from_json(json.encode(painter.summary())))
  _ = reopen(painter) catch SummaryError(error) { Console.print(day_of(error).short_name) }
  start_days_at(Clock.now().seconds(), painter)

  painter.press(rules.nearest_cell(0, Clock.now().seconds()))
  read_every_cell(painter)
  rely_on_release(edit painter)

  (a, b) = (Clock.now().seconds(), Clock.now().ms())
  _ = unknown_rules(a, b, painter.summary().lines())
  _ = unknown_summary(a, b, painter.brush.name)
  _ = unknown_cell(edit painter, a)

  // Paints that are written out need no check, even if their minimums are unknown.
  min_minutes = painter.brush.min_minutes
  _ = Painter.new(Rules {
    slot_minutes: 30,
    paints: [
      Paint { name: "warm", min_minutes },
      Paint { name: "cool", min_minutes },
      Paint { name: "eco" },
      Paint { name: "frost guard" },
      Paint { name: "off" },
    ],
  })
}
