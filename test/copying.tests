// Copying one day to others.

import weekpaint { BlockedTime, Painter, Rules }
import ../src/pictures { week_of }
import ./helpers { at, draw, four_slots, open, thermostat_with_minimums, two_slot_runs }

test "a copy replaces the target days, apart from their blocked slots" {
  blocked = BlockedTime { days: [:wednesday], start: 0, end: 720 }
  var painter = open(Rules { ..four_slots, blocked: [blocked] }, ".ab. b..b b... bbbb")
  expect painter.preview_copy(:monday, [:tuesday]).week == week_of(".ab. .ab. b... bbbb")
  expect painter.copy_day(:monday, [:monday, :tuesday, :wednesday]).is_empty()
  expect painter.week == week_of(".ab. .ab. b.b. bbbb")
}

test "a copy that breaks a rule on one day changes no day" {
  var painter = open(Rules { ..four_slots, max_daily_changes: 2 }, ".a.. .... ...b")
  expect painter.copy_day(:monday, [:tuesday, :thursday]) fails :too_many_changes(:thursday, 2)
  expect painter.week == week_of(".a.. .... ...b")
}

test "the part of an overnight run that's too short to copy is dropped or refused" {
  var painter = open(two_slot_runs, "aa.a a...")
  expect painter.copy_day(:monday, [:friday]) == [at(:friday, 3)]
  expect painter.week == week_of("aa.a a... .... .... aa..")

  var strict = open(Rules { ..two_slot_runs, slivers: :refuse }, "aa.a a...")
  expect strict.copy_day(:monday, [:friday]) fails :too_short(_, :friday, 1080)
}

test "a copy is refused if it would leave a sliver on its source" {
  var painter = open(two_slot_runs, "...a a...")
  expect painter.copy_day(:monday, [:tuesday]) fails :too_short(_, :monday, 1080)
  expect painter.week == week_of("...a a...")
}

test "a copy during a stroke leaves the stroke out, and under way" {
  var painter = open(four_slots, "...b")
  painter.press(at(:monday, 0))
  _ = painter.copy_day(:monday, [:tuesday])
  expect painter.week == week_of("...b ...b")
  expect painter.preview().week == week_of("a..b ...b")
  painter.cancel()
  expect painter.preview().week == week_of("...b ...b")
}

test "a gap at the source's blocked time is copied too" {
  lunch = BlockedTime { days: [:monday], start: 12 * 60, end: 13 * 60 }
  var painter = Painter.new(Rules { ..thermostat_with_minimums, blocked: [lunch] })
  draw(edit painter, at(:monday, 18), at(:friday, 33))
  expect painter.copy_day(:monday, [:tuesday, :wednesday, :thursday, :friday]).is_empty()
  expect painter.summary().lines() == ["Mon-Fri: 09:00-12:00 warm, 13:00-17:00 warm"]
}
