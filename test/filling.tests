// Filling the rest of a thermostat's week.

import weekpaint { Cell, Day, Paint, Painter, Rules }
import ./helpers { at, draw }

const thermostat = Rules {
  slot_minutes: 30,
  paints: [Paint { name: "warm" }, Paint { name: "eco" }],
}

fn draw_with(edit painter: Painter, paint: Str, first: Cell, last: Cell) {
  painter.choose(paint)
  draw(edit painter, first, last)
}

fn fill(edit painter: Painter, paint: Str) {
  painter.choose(paint)
  expect painter.fill().is_empty()
}

fn warm_weekdays() -> Painter {
  var painter = Painter.new(thermostat)
  draw_with(edit painter, "warm", at(:monday, 13), at(:friday, 16))
  draw_with(edit painter, "warm", at(:monday, 34), at(:friday, 44))
  painter
}

const filled_weekdays =
  "Mon-Fri: 00:00-06:30 eco, 06:30-08:30 warm, 08:30-17:00 eco, 17:00-22:30 warm, 22:30-24:00 eco"

test "a fill paints all the empty time, as its preview showed" {
  var painter = warm_weekdays()
  painter.choose("eco")
  preview = painter.preview_fill()
  expect preview.adjusted.is_empty() and preview.violation is none
  expect painter.week == warm_weekdays().week

  expect painter.fill().is_empty()
  expect painter.week == preview.week
  expect painter.summary().lines() == [filled_weekdays, "Sat-Sun: 00:00-24:00 eco"]
}

test "the fill key gives the same week" {
  var typed = warm_weekdays(), called = warm_weekdays()
  _ = typed.press_key(:next_paint)
  expect typed.press_key(:fill).is_empty()
  fill(edit called, "eco")
  expect typed.week == called.week
}

test "time that's erased after a fill is empty until the next one" {
  var painter = warm_weekdays()
  fill(edit painter, "eco")
  draw_with(edit painter, "eco", at(:saturday, 20), at(:saturday, 23))
  expect painter.summary().lines()
    == [filled_weekdays, "Sat: 00:00-10:00 eco, 12:00-24:00 eco", "Sun: 00:00-24:00 eco"]

  fill(edit painter, "warm")
  expect painter.summary().lines() == [
    filled_weekdays,
    "Sat: 00:00-10:00 eco, 10:00-12:00 warm, 12:00-24:00 eco",
    "Sun: 00:00-24:00 eco",
  ]
}

test "a fill of a full week succeeds, and changes nothing" {
  var painter = Painter.new(thermostat)
  for paint in ["warm", "eco"] {
    fill(edit painter, paint)
    expect painter.summary().lines() == ["Mon-Sun: 00:00-24:00 warm"]
  }
}

test "a fill joins the runs that already have its paint" {
  var painter = Painter.new(thermostat)
  draw_with(edit painter, "eco", at(:monday, 18), at(:monday, 23))
  draw_with(edit painter, "warm", at(:monday, 28), at(:monday, 31))
  fill(edit painter, "eco")
  expect painter.summary().lines()
    == ["Mon: 00:00-14:00 eco, 14:00-16:00 warm, 16:00-24:00 eco", "Tue-Sun: 00:00-24:00 eco"]
}

test "a fill goes from day start to day start" {
  var painter = Painter.new(Rules { ..thermostat, day_start: 6 * 60 })
  draw_with(edit painter, "warm", at(:friday, 24), at(:friday, 39))
  fill(edit painter, "eco")
  expect painter.summary().lines() == [
    "Mon-Thu, Sat-Sun: 06:00-06:00 eco",
    "Fri: 06:00-18:00 eco, 18:00-02:00 warm, 02:00-06:00 eco (next day)",
  ]
}

test "a fill during a stroke is kept at once, and the stroke goes on" {
  var painter = Painter.new(thermostat)
  painter.press(at(:monday, 12))
  painter.drag(at(:monday, 15))
  _ = painter.press_key(:copy_day)
  fill(edit painter, "eco")
  expect painter.summary().lines() == ["Mon-Sun: 00:00-24:00 eco"]
  expect painter.cursor == at(:monday, 15)
  expect painter.brush.name == "eco" and painter.source_day == :monday

  _ = painter.release()
  expect painter.summary().lines()
    == ["Mon: 00:00-06:00 eco, 06:00-08:00 warm, 08:00-24:00 eco", "Tue-Sun: 00:00-24:00 eco"]
}
