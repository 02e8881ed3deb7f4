// Pressing, dragging and releasing. Strokes that make slivers are in slivers.tests.

import weekpaint { Block, BlockedTime, Painter, Rules, Week }
import ../src/pictures { picture_of, week_of }
import ./helpers { at, draw, four_slots, open, thermostat_with_minimums, type_keys }

test "a stroke paints the block between its ends, whichever way it goes" {
  (first, last) = each((at(:tuesday, 1), at(:thursday, 2)), (at(:thursday, 1), at(:tuesday, 2)))
  var painter = Painter.new(four_slots)
  if each(true, false) { draw(edit painter, first, last) } else { draw(edit painter, last, first) }
  expect picture_of(painter.week) == ".... .aa. .aa. .aa. .... .... ...."
  expect painter.summary().lines() == ["Tue-Thu: 06:00-18:00 a"]
}

test "a stroke that starts on the chosen paint erases every paint" {
  var painter = open(four_slots, "aa.b")
  draw(edit painter, at(:monday, 1), at(:monday, 3))
  expect painter.week == week_of("a...")
}

test "a stroke that starts on another paint covers it" {
  var painter = open(four_slots, "aa.b")
  painter.choose("b")
  draw(edit painter, at(:monday, 1), at(:monday, 3))
  expect painter.week == week_of("abbb")
  expect painter.choose("c") fails :unknown_paint("c")
}

test "a stroke that shrinks restores the cells that it leaves" {
  var painter = open(four_slots, "..bb a.b.")
  painter.press(at(:monday, 0))
  painter.drag(at(:tuesday, 3))
  expect painter.preview().week == week_of("aaaa aaaa")
  expect painter.block() == Block { days: [:monday, :tuesday], first_slot: 0, last_slot: 3 }
  expect painter.week == week_of("..bb a.b.")

  painter.drag(at(:monday, 2))
  expect painter.preview().week == week_of("aaab a.b.")
  expect painter.release().is_empty()
  expect painter.week == week_of("aaab a.b.") and painter.block() is none
}

test "a canceled stroke leaves nothing" {
  var painter = Painter.new(four_slots)
  painter.press(at(:monday, 0))
  painter.cancel()
  expect painter.release().is_empty()
  expect painter.week == Week.empty(360)
}

test "a grid that starts on Sunday has Monday between Sunday and Tuesday" {
  var painter = Painter.new(Rules { ..four_slots, first_day: :sunday })
  draw(edit painter, at(:sunday, 0), at(:tuesday, 0))
  expect picture_of(painter.week) == "a... a... .... .... .... .... a..."
}

test "a stroke passes over blocked slots, whether they're painted or empty" {
  blocked = BlockedTime { days: [:monday], start: 360, end: 1080 }
  var painter = open(Rules { ..four_slots, blocked: [blocked] }, ".b..")
  draw(edit painter, at(:monday, 1), at(:monday, 3))
  expect painter.week == week_of(".b.a")
  draw(edit painter, at(:monday, 3), at(:monday, 0))
  expect painter.week == week_of(".b..")
}

test "a stroke that makes too many changes is previewed as such, and refused" {
  var painter = open(Rules { ..four_slots, max_daily_changes: 2 }, ".... a...")
  painter.press(at(:monday, 2))
  painter.drag(at(:tuesday, 2))
  expect painter.preview().violation == :too_many_changes(:tuesday, 2)
  expect painter.release() fails :too_many_changes(:tuesday, 2)
  expect painter.week == week_of(".... a...") and painter.stroke is none
}

test "a stroke keeps its paint when another is chosen before it's released" {
  var painter = Painter.new(four_slots)
  painter.press(at(:monday, 0))
  if each(true, false) { painter.choose("b") } else { type_keys(edit painter, [:next_paint]) }
  type_keys(edit painter, [:later, :toggle, :next_day, :toggle, :toggle])
  expect painter.week == week_of("aa.. .b..")
}

test "a second press drops a stroke that wasn't released" {
  var painter = Painter.new(thermostat_with_minimums)
  painter.press(at(:monday, 12))
  painter.drag(at(:monday, 15))
  draw(edit painter, at(:wednesday, 20), at(:wednesday, 21))
  expect painter.summary().lines() == ["Wed: 10:00-11:00 warm"]
}
