// Filling the rest of a week.

import weekpaint { BlockedTime, Cell, Paint, Painter, Rules }
import ../src/pictures { picture_of, week_of }
import ./helpers { at, draw, four_slots, open, thermostat, two_slot_runs }

fn draw_with(edit painter: Painter, paint: Str, first: Cell, last: Cell) {
  painter.choose(paint)
  draw(edit painter, first, last)
}

fn fill(edit painter: Painter, paint: Str) {
  painter.choose(paint)
  expect painter.fill().is_empty()
}

fn warm_weekdays() -> Painter {
  var painter = Painter.new(thermostat)
  draw_with(edit painter, "warm", at(:monday, 13), at(:friday, 16))
  draw_with(edit painter, "warm", at(:monday, 34), at(:friday, 44))
  painter
}

const filled_weekdays =
  "Mon-Fri: 00:00-06:30 eco, 06:30-08:30 warm, 08:30-17:00 eco, 17:00-22:30 warm, 22:30-24:00 eco"

test "a fill paints all the empty time, as its preview showed" {
  var painter = warm_weekdays()
  painter.choose("eco")
  preview = painter.preview_fill()
  expect preview.adjusted.is_empty() and preview.violation is none
  expect painter.week == warm_weekdays().week

  expect painter.fill().is_empty()
  expect painter.week == preview.week
  expect painter.summary().lines() == [filled_weekdays, "Sat-Sun: 00:00-24:00 eco"]
}

test "the fill key gives the same week" {
  var typed = warm_weekdays(), called = warm_weekdays()
  _ = typed.press_key(:next_paint)
  expect typed.press_key(:fill).is_empty()
  fill(edit called, "eco")
  expect typed.week == called.week
}

test "time that's erased after a fill is empty until the next one" {
  var painter = warm_weekdays()
  fill(edit painter, "eco")
  draw_with(edit painter, "eco", at(:saturday, 20), at(:saturday, 23))
  expect painter.summary().lines()
    == [filled_weekdays, "Sat: 00:00-10:00 eco, 12:00-24:00 eco", "Sun: 00:00-24:00 eco"]

  fill(edit painter, "warm")
  expect painter.summary().lines() == [
    filled_weekdays,
    "Sat: 00:00-10:00 eco, 10:00-12:00 warm, 12:00-24:00 eco",
    "Sun: 00:00-24:00 eco",
  ]
}

test "a fill of a full week succeeds, and changes nothing" {
  var painter = Painter.new(thermostat)
  for paint in ["warm", "eco"] {
    fill(edit painter, paint)
    expect painter.summary().lines() == ["Mon-Sun: 00:00-24:00 warm"]
  }
}

test "a fill joins the runs that already have its paint" {
  var painter = Painter.new(thermostat)
  draw_with(edit painter, "eco", at(:monday, 18), at(:monday, 23))
  draw_with(edit painter, "warm", at(:monday, 28), at(:monday, 31))
  fill(edit painter, "eco")
  expect painter.summary().lines()
    == ["Mon: 00:00-14:00 eco, 14:00-16:00 warm, 16:00-24:00 eco", "Tue-Sun: 00:00-24:00 eco"]
}

test "a fill goes from day start to day start" {
  var painter = Painter.new(Rules { ..thermostat, day_start: 6 * 60 })
  draw_with(edit painter, "warm", at(:friday, 24), at(:friday, 39))
  fill(edit painter, "eco")
  expect painter.summary().lines() == [
    "Mon-Thu, Sat-Sun: 06:00-06:00 eco",
    "Fri: 06:00-18:00 eco, 18:00-02:00 warm, 02:00-06:00 eco (next day)",
  ]
}

test "a fill during a stroke is kept at once, and the stroke goes on" {
  var painter = Painter.new(thermostat)
  painter.press(at(:monday, 12))
  painter.drag(at(:monday, 15))
  _ = painter.press_key(:copy_day)
  fill(edit painter, "eco")
  expect painter.summary().lines() == ["Mon-Sun: 00:00-24:00 eco"]
  expect painter.cursor == at(:monday, 15)
  expect painter.brush.name == "eco" and painter.source_day == :monday

  _ = painter.release()
  expect painter.summary().lines()
    == ["Mon: 00:00-06:00 eco, 06:00-08:00 warm, 08:00-24:00 eco", "Tue-Sun: 00:00-24:00 eco"]
}

test "a fill passes over blocked slots, whether they're painted or empty" {
  blocked = BlockedTime { days: [:monday], start: 360, end: 1080 }
  var painter = open(Rules { ..four_slots, blocked: [blocked] }, ".b..")
  expect painter.fill().is_empty()
  expect picture_of(painter.week) == "ab.a aaaa aaaa aaaa aaaa aaaa aaaa"
}

const long_and_short = Rules {
  ..four_slots,
  paints: [two_slot_runs.paints[0], Paint { name: "b" }],
}

test "a gap that's too short to fill stays empty, and doesn't grow over other paint" {
  var painter = open(Rules { ..long_and_short, slivers: each(:grow, :drop) }, "b.b. .baa .b..")
  for _ in 0..2 {
    expect painter.fill() == [at(:monday, 1)]
    expect picture_of(painter.week) == "b.ba abaa abaa aaaa aaaa aaaa aaaa"
  }
}

test "a fill that would make a sliver is refused if the rules say to" {
  var painter = open(Rules { ..long_and_short, slivers: :refuse }, "b.b.")
  expect painter.fill() fails :too_short(_, :monday, 360)
  expect painter.week == week_of("b.b.")
}

test "a gap across the week's end is filled as one run" {
  var painter = open(long_and_short, ".bbb bbbb bbbb bbbb bbbb bbbb bbb.")
  expect painter.fill().is_empty()
  expect picture_of(painter.week) == "abbb bbbb bbbb bbbb bbbb bbbb bbba"
}

test "a fill that makes too many changes on one day fills no day" {
  blocked = BlockedTime { days: [:tuesday], start: 720, end: 1080 }
  var painter = open(Rules { ..four_slots, blocked: [blocked], max_daily_changes: 2 }, ".... .b..")
  expect painter.preview_fill().violation == :too_many_changes(:tuesday, 2)
  expect painter.fill() fails :too_many_changes(:tuesday, 2)
  expect painter.week == week_of(".... .b..")
}
