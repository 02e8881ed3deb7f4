// What becomes of the runs that a stroke leaves too short.

import weekpaint { BlockedTime, Day, Paint, Painter, Rules, Slivers }
import ../src/pictures { picture_of, week_of }
import ./helpers { at, draw, open, thermostat_with_minimums }

// A day has eight slots. A run of "a" takes three, and one of "b" takes two.
const plain = Rules {
  slot_minutes: 180,
  paints: [Paint { name: "a", min_minutes: 500 }, Paint { name: "b", min_minutes: 360 }],
}

fn pressed(rules: Rules, picture: Str, day: Day, slot: Size) -> Painter {
  var painter = open(rules, picture)
  painter.press(at(day, slot))
  painter
}

// Clicks one of Monday's slots with "a", and returns that day.
fn click(slivers: Slivers, monday: Str, slot: Size) -> Text {
  var painter = pressed(Rules { ..plain, slivers }, monday, :monday, slot)
  _ = painter.release() catch violation { return "{violation}" }
  picture_of(painter.week)[..8]
}

test click {
  :grow, "........", 2   => "..aaa..."
  :grow, "....bb..", 3   => ".aaabb.."
  :grow, "bbbbbbbb", 2   => "bbaaabbb"
  :grow, "bbbbbb..", 1   => ".aaabb.."
  :grow, "...aaa..", 1   => ".aaaaa.."
  :grow, "aaaaaa..", 2   => "...aaa.."
  :drop, "bbbbbbbb", 1   => "bbbbbbbb"
  :drop, "aaabb...", 3   => "aaaa...."
  :drop, ".aaa....", 1   => "........"
  :refuse, "aaa.....", 3 => "aaaa...."
  :refuse, "........", 2 => "a from Mon 06:00 would last less than 500 minutes"
  :refuse, "aaabb...", 3 => "b from Mon 12:00 would last less than 360 minutes"
}

test "a sliver grows across the week's end, and the cells that it takes are reported" {
  var painter = pressed(plain, "........", :sunday, 7)
  expect painter.release() == [at(:monday, 0), at(:monday, 1)]
  expect painter.week == week_of("aa...... ........ ........ ........ ........ ........ .......a")
}

test "cutting a run at midnight erases what's left on the day before" {
  var painter = pressed(plain, "......aa aaaa....", :tuesday, 0)
  expect painter.release() == [at(:monday, 6), at(:monday, 7)]
  expect painter.week == week_of("........ .aaa....")
}

test "a stroke that shrinks restores what its slivers took" {
  var painter = pressed(plain, "aaa..bb.", :monday, 3)
  painter.drag(at(:monday, 5))
  expect painter.preview().week == week_of("aaaaaa..")
  painter.drag(at(:monday, 4))
  expect painter.preview().week == week_of("aaaaabb.")
}

test "a cell that a stroke leaves can still be adjusted for the sliver that's left" {
  var painting = pressed(plain, "........", :monday, 2)
  painting.drag(at(:monday, 6))
  painting.drag(at(:monday, 3))
  expect painting.release() == [at(:monday, 4)]
  expect painting.week == week_of("..aaa...")

  var erasing = pressed(plain, "aaaa....", :monday, 0)
  erasing.drag(at(:monday, 3))
  erasing.drag(at(:monday, 2))
  expect erasing.release() == [at(:monday, 3)]
  expect erasing.week == week_of("........")
}

test "a sliver doesn't change sides to keep the daily limit" {
  rules = Rules { ..plain, max_daily_changes: 2 }
  var painter = pressed(rules, "........ ..aaa...", :monday, 5)
  expect painter.release() fails :too_many_changes(:tuesday, 2)
}

fn blocking(slots: [Size]) -> Rules {
  blocked =
    slots.map(slot => BlockedTime { days: [:monday], start: slot * 180, end: slot * 180 + 180 })
  Rules { ..plain, blocked }
}

test "a sliver grows away from a blocked slot, and is dropped if it has no room" {
  expect pressed(blocking([4]), "........", :monday, 3).preview().week == week_of(".aaa....")

  hemmed_in = pressed(blocking([1, 4]), "..bb....", :monday, 3).preview()
  expect hemmed_in.week == week_of("..bb....") and hemmed_in.violation is none
  expect hemmed_in.adjusted == [at(:monday, 3)]
}

test "blocked paint counts toward a run, and can't be left as a sliver" {
  expect pressed(blocking([2]), "..aaaa..", :monday, 5).preview().week == week_of("..aaa...")

  var painter = pressed(blocking([2]), "..aaa...", :monday, 4)
  expect painter.release() fails :too_short(_, :monday, 360)
  expect painter.week == week_of("..aaa...")
}

test "a stroke that's over the daily limit isn't trimmed, and leaves other days alone" {
  rules = Rules { ..plain, slivers: each(Slivers.all), max_daily_changes: 2 }
  var painter = pressed(rules, "bb...... ........ ........ ..aaa...", :monday, 4)
  painter.drag(at(:monday, 6))
  preview = painter.preview()
  expect preview.week == week_of("bb..aaa. ........ ........ ..aaa...")
  expect preview.adjusted.is_empty() and preview.violation == :too_many_changes(:monday, 2)
}

test "a click reaches through the paint that it grows to the run that it cuts, and no further" {
  var painter = open(plain, "aaaaabb. aaa.....")
  painter.choose("b")
  painter.press(at(:monday, 1))
  expect painter.preview().week == week_of(".bb..bb. aaa.....")
}

test "a click that grows erases what's left of the run on both sides" {
  var painter = Painter.new(thermostat_with_minimums)
  painter.choose("eco")
  draw(edit painter, at(:monday, 10), at(:monday, 14))
  painter.choose("warm")
  painter.press(at(:monday, 11))
  expect painter.release() == [at(:monday, 10), at(:monday, 12), at(:monday, 13), at(:monday, 14)]
  expect painter.summary().lines() == ["Mon: 05:30-06:30 warm"]
}
