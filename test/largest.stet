// Paints the largest week there is, which has a slot for every minute, through the built package.

import json
import weekpaint { BlockedTime, Cell, Day, Group, Paint, Painter, Rules, Span, Summary }

fn check(holds: Bool, what: Str) {
  if not holds { panic("wrong: {what}") }
}

// Each minute of the week differs from the one before, and no two days match.
fn busiest_week(paints: [Paint]) -> Summary {
  groups = Day.all.map(day => {
    spans = List.filled_by(1440, minute => {
      Span { start: minute, end: minute + 1, paint: paints[(Int(day) + minute) % paints.size].name }
    })

    Group { days: [day], spans }
  })

  Summary { groups }
}

fn drag_over_the_busiest_week() {
  paints = List.filled_by(10, number => Paint { name: "paint number {number}" })
  blocked =
    List.filled_by(24, hour => BlockedTime { days: Day.all, start: hour * 60, end: hour * 60 + 1 })
  saved = busiest_week(paints)
  var painter =
    Painter.open(Rules { slot_minutes: 1, paints, blocked, max_daily_changes: 1440 }, saved)
  check(json.decode<Summary>(json.encode(painter.summary())) == saved, "the summary")

  start = Clock.monotonic()
  painter.press(Cell { day: :monday, slot: 1 })
  for slot in reverse 0..1440 {
    painter.drag(Cell { day: :sunday, slot })
    check(painter.preview().violation is none, "a preview")
  }

  Console.print("a preview takes {(Clock.monotonic() - start) / 1440}")
  painter.cancel()
  check(painter.summary() == saved, "the week after a canceled stroke")
  check(painter.copy_day(:monday, Day.all).is_empty(), "a copy to every day")
}

fn grow_a_click_to_the_whole_week() {
  var painter =
    Painter.new(Rules { slot_minutes: 1, paints: [Paint { name: "on", min_minutes: 10_080 }] })
  painter.press(Cell { day: :thursday, slot: 700 })
  check(painter.release().size == 10_079, "the cells that a click grew into")
  check(painter.summary().lines() == ["Mon-Sun: 00:00-24:00 on"], "the full week")
}

fn open_the_busiest_week_at_another_day_start() {
  paints = List.filled_by(10, number => Paint { name: "paint number {number}" })
  rules = Rules { slot_minutes: 1, paints, max_daily_changes: 1440 }
  saved = busiest_week(paints)

  start = Clock.monotonic()
  moved = Painter.open(Rules { ..rules, day_start: 1439 }, saved).summary()
  Console.print("opening and saving take {Clock.monotonic() - start}")
  check(moved.lines().size == 7, "the lines at the latest day start")
  back = Painter.open(rules, json.decode<Summary>(json.encode(moved)))
  check(back.summary() == saved, "the week back at midnight")
}

// Every other minute is empty, which makes as many gaps as there can be.
fn fill_the_most_gaps() {
  paints = [Paint { name: "on" }, Paint { name: "long", min_minutes: 2 }, Paint { name: "short" }]
  spans = List.filled_by(720, at => Span { start: 2 * at, end: 2 * at + 1, paint: "on" })
  saved = Summary { groups: [Group { days: Day.all, spans }] }
  var painter = Painter.open(Rules { slot_minutes: 1, paints }, saved)

  start = Clock.monotonic()
  painter.choose("long")
  check(painter.fill().size == 5040 and painter.summary() == saved, "the gaps that are too short")
  painter.choose("short")
  check(painter.fill().is_empty(), "the gaps that are long enough")
  Console.print("two fills take {Clock.monotonic() - start}")
  check(painter.summary().spans_on(:sunday).size == 1440, "the filled week")
}

fn find_the_last_span_outside_its_day() {
  var saved = json.encode(busiest_week([Paint { name: "on" }]))
  saved = saved.trim_suffix(`1440,"paint":"on"}]}]}`) + `1441,"paint":"on"}]}]}`
  _ = Summary.from_json(saved) catch error {
    return check(error.path == "groups[6].spans[1439].end", "the last span's place")
  }

  panic("a span outside its day was read")
}

fn main() {
  drag_over_the_busiest_week()
  grow_a_click_to_the_whole_week()
  open_the_busiest_week_at_another_day_start()
  fill_the_most_gaps()
  find_the_last_span_outside_its_day()
}
