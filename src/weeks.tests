import ./pictures { week_of }

test "a slot's length has to divide the day" {
  expect SlotMinutes.of(each(1, 15, 90, 1440)) is not none
  expect SlotMinutes.of(each(-30, 0, 7, 2880)) is none
}

test "a cell is found in its own day" {
  var week = Week.empty(360)
  week.slots[5] = "open"
  expect week.get(Cell { day: :tuesday, slot: 1 }) == "open"
  expect week.day(:tuesday).map(slot => slot is not none) == [false, true, false, false]
  expect week.day(:monday).all(slot => slot is none)
  expect week.cell_at(27) == Cell { day: :sunday, slot: 3 }
  expect not week.has(Cell { day: :monday, slot: 4 })
}

test "a change at midnight belongs to the day that starts" {
  week = week_of(".ab. ...a .... ...a aaaa a... ...b")
  expect Day.all.map(day => week.changes_on(day)) == [4, 1, 1, 1, 0, 1, 1]
}

test "Sunday's grid day runs into Monday morning" {
  week = Week.empty(30, day_start: 6 * 60)
  expect week.cell_holding(CalendarTime { day: :monday, minute: 359 })
    == Cell { day: :sunday, slot: 47 }
  expect week.cell_holding(CalendarTime { day: :monday, minute: 360 })
    == Cell { day: :monday, slot: 0 }
  expect week.start_of(Cell { day: :sunday, slot: 35 })
    == CalendarTime { day: :sunday, minute: 1410 }
  expect week.start_of(Cell { day: :sunday, slot: 36 }) == CalendarTime { day: :monday, minute: 0 }
}

test "a week keeps its hours when its days start later or earlier" {
  at_midnight = week_of("ab.c d... .... .... .... .... ...e")
  at_noon = week_of(".cd. .... .... .... .... .... .eab", day_start: 720)
  expect at_midnight.starting_at(720) == at_noon
  expect at_noon.starting_at(0) == at_midnight
  expect at_noon.starting_at(720) == at_noon
}
