// Painting from the keyboard.

import weekpaint { Painter, Rules, Week }
import ../src/pictures { week_of }
import ./helpers { at, draw, four_slots, open, thermostat_with_minimums, two_slot_runs, type_keys }

test "keys start, stretch, shrink and release a stroke" {
  var painter = Painter.new(four_slots)
  type_keys(edit painter, [
    :later,
    :toggle,
    :day_end,
    :next_day,
    :next_day,
    :previous_day,
    :earlier,
  ])
  expect painter.week == Week.empty(360)
  type_keys(edit painter, [:toggle])
  expect painter.week == week_of(".aa. .aa.")

  type_keys(edit painter, [:toggle, :day_start, :cancel, :next_paint, :toggle, :toggle])
  expect painter.week == week_of(".aa. baa.")
  type_keys(edit painter, [:next_paint])
  expect painter.brush.name == "a"
}

test "the cursor stops at the grid's edges" {
  var painter = Painter.new(Rules { ..four_slots, first_day: :sunday })
  type_keys(edit painter, [:earlier, :previous_day])
  expect painter.cursor == at(:sunday, 0)
  for _ in 0..9 { type_keys(edit painter, [:later, :next_day]) }
  expect painter.cursor == at(:saturday, 3)
}

test "keys copy a day" {
  var painter = open(four_slots, ".ab. b...")
  type_keys(edit painter, [:paste_day, :copy_day, :next_day, :next_day, :paste_day])
  expect painter.week == week_of(".ab. b... .ab.")
}

test "the marked day is pasted as it is now, and not as it was when it was marked" {
  var painter = Painter.new(thermostat_with_minimums)
  type_keys(edit painter, [:copy_day])
  draw(edit painter, at(:monday, 12), at(:monday, 15))
  type_keys(edit painter, [:next_day, :paste_day])
  expect painter.summary().lines() == ["Mon-Tue: 06:00-08:00 warm"]
}

test "a key reports what its edit adjusted, or why it was refused" {
  var painter = Painter.new(two_slot_runs)
  type_keys(edit painter, [:toggle])
  expect painter.press_key(:toggle) == [at(:monday, 1)]

  var strict = Painter.new(Rules { ..two_slot_runs, slivers: :refuse })
  type_keys(edit strict, [:toggle])
  expect strict.press_key(:toggle) fails :too_short(_, :monday, 0)
}
