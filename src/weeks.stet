// A week of time slots, each of which is empty or holds the name of a paint.

import ./minutes { ClockMinute, DayMinute, minutes_per_day }

pub table Day | short_name: Str {
  monday      | "Mon"
  tuesday     | "Tue"
  wednesday   | "Wed"
  thursday    | "Thu"
  friday      | "Fri"
  saturday    | "Sat"
  sunday      | "Sun"
}

// Returns the day that's this many days on, going around the week's end.
pub fn Day.plus(self, days: Size) -> Day {
  claim Int(result) == (Int(self) + days) % 7

  Day.all[(Int(self) + days) % 7]
}

// A slot's length has to divide the day, so that each day has the same slots.
pub type SlotMinutes = Int where 1 <= it <= minutes_per_day and minutes_per_day % it == 0

// A calendar day, and a time on its clock.
pub data CalendarTime { day: Day, minute: ClockMinute }

// Counts the minutes since the midnight that starts Monday.
pub spec fn CalendarTime.minute_of_week(self) -> Int { Int(@day) * 24 * 60 + @minute }

// Returns the calendar day and clock time of one of a grid day's minutes.
pub fn calendar_time(day: Day, minute: DayMinute) -> CalendarTime {
  claim result.minute_of_week() == (Int(day) * 24 * 60 + minute) % (7 * 24 * 60)

  if minute < minutes_per_day { return CalendarTime { day, minute } }

  CalendarTime { day: day.plus(1), minute: minute - minutes_per_day }
}

// One slot of one grid day. That lasts 24 hours from the day start, where slot 0 begins, and is
// named for the calendar day on which it starts.
pub data Cell { day: Day, slot: Size }

// How a week is cut into slots. On the same grid, a cell always stands for the same time.
internal data Grid { slot_minutes: SlotMinutes, day_start: ClockMinute }

// The slots run from Monday's first to Sunday's last, and a position among them is an "index".
pub type Week {
  pub readonly slot_minutes: SlotMinutes,
  pub readonly day_start: ClockMinute,
  internal slots: List<Text?>,
} where slots.size == 7 * (minutes_per_day / slot_minutes) and day_start % slot_minutes == 0

pub Week is Equal

internal fn Week.grid(self) -> Grid { Grid { slot_minutes: @slot_minutes, day_start: @day_start } }

pub fn Week.empty(slot_minutes: SlotMinutes, day_start: ClockMinute = 0) -> Week {
  require day_start % slot_minutes == 0
  claim result.grid() == Grid { slot_minutes, day_start }
  claim every slot in result.slots { slot is none }

  Week { slot_minutes, day_start, slots: List.filled(7 * (minutes_per_day / slot_minutes), none) }
}

pub fn Week.slots_per_day(self) -> Size {
  claim result * @slot_minutes == 24 * 60

  minutes_per_day / @slot_minutes
}

pub fn Week.has(self, cell: Cell) -> Bool { cell.slot < @slots_per_day() }

// Returns the name of the cell's paint, or none if it's empty.
pub fn Week.get(self, cell: Cell) -> Text? {
  require @has(cell)
  claim result == @day(cell.day)[cell.slot]

  @slots[@index_of(cell)]
}

// Returns the cell that holds a calendar day and minute.
pub fn Week.cell_holding(self, time: CalendarTime) -> Cell {
  claim @has(result)
  claim @index_of(result)
    == (time.minute_of_week() - @day_start).floor_mod(7 * 24 * 60) / @slot_minutes

  if time.minute >= @day_start {
    Cell { day: time.day, slot: (time.minute - @day_start) / @slot_minutes }
  } else {
    Cell {
      day: time.day.plus(6),
      slot: (time.minute + minutes_per_day - @day_start) / @slot_minutes,
    }
  }
}

// Returns the calendar day and minute at which a cell begins.
pub fn Week.start_of(self, cell: Cell) -> CalendarTime {
  require @has(cell)
  claim result.minute_of_week() == (@day_start + @index_of(cell) * @slot_minutes) % (7 * 24 * 60)
  claim @cell_holding(result) == cell

  calendar_time(cell.day, @day_start + cell.slot * @slot_minutes)
}

pub spec fn Week.paint_at(self, time: CalendarTime) -> Text? { @get(@cell_holding(time)) }

// Returns the same hours, on a grid whose days start at another time.
internal fn Week.starting_at(self, day_start: ClockMinute) -> Week {
  require day_start % @slot_minutes == 0
  claim result.grid() == Grid { ..@grid(), day_start }
  claim every time: CalendarTime { result.paint_at(time) == @paint_at(time) }
  claim if day_start == @day_start { result == self }
  claim every slot in @slots { result.slots.has(slot) }

  first = @index_of(@cell_holding(CalendarTime { day: :monday, minute: day_start }))
  moved = Week {
    slot_minutes: @slot_minutes,
    day_start,
    slots: List.filled_by(@slots.size, index => @slots[@later(first, index)]),
  }

  prove every time: CalendarTime { moved.paint_at(time) == @paint_at(time) } by {
    shifts_every_time_alike(self, moved, first, time)
  }

  prove every index, slot in @slots { moved.slots[@steps_from(first, index)] == slot }
  moved
}

// Two grids that differ in their day start put every time the same number of slots apart.
proof fn shifts_every_time_alike(week: Week, moved: Week, first: Size, time: CalendarTime) {
  require moved.slot_minutes == week.slot_minutes
  require first
    == week.index_of(week.cell_holding(CalendarTime { day: :monday, minute: moved.day_start }))
  claim week.index_of(week.cell_holding(time))
    == week.later(first, moved.index_of(moved.cell_holding(time)))

  (length, minutes_per_week) = (week.slot_minutes, 7 * minutes_per_day)
  (before, after) =
    (week.index_of(week.cell_holding(time)), moved.index_of(moved.cell_holding(time)))
  prove week.slots.size * length == minutes_per_week
  prove first * length == (moved.day_start - week.day_start).floor_mod(minutes_per_week)

  // The time is inside its slot on each grid, so it's also inside the shifted one.
  prove 0
    <= (time.minute_of_week() - week.day_start).floor_mod(minutes_per_week) - before * length
    < length
  prove 0
    <= (time.minute_of_week() - moved.day_start).floor_mod(minutes_per_week) - after * length
    < length
  prove 0
    <= (time.minute_of_week() - week.day_start).floor_mod(minutes_per_week)
      - week.later(first, after) * length
    < length
}

// Returns a grid day's slots, from the day start on.
pub fn Week.day(self, day: Day) -> [Text?] {
  claim result.size == @slots_per_day()
  claim every slot, paint in result { paint == @slots[@index_of(Cell { day, slot })] }

  first = Int(day) * @slots_per_day()
  @slots[first..first + @slots_per_day()]
}

internal fn Week.set_day(edit self, day: Day, slots: [Text?]) {
  require slots.size == @slots_per_day()
  claim @grid() == (old self).grid()
  claim @day(day) == slots
  claim every other: Day { other == day or @day(other) == (old self).day(other) }
  claim every index, slot in @slots {
    slot
      == if @cell_at(index).day == day {
        slots[@cell_at(index).slot]
      } else {
        (old self).slots[index]
      }
  }

  for slot, paint in slots { @slots[@index_of(Cell { day, slot })] = paint }
}

internal fn Week.index_of(self, cell: Cell) -> Size {
  require @has(cell)
  claim result < @slots.size and result == Int(cell.day) * @slots_per_day() + cell.slot

  Int(cell.day) * @slots_per_day() + cell.slot
}

internal fn Week.cell_at(self, index: Size) -> Cell {
  require index < @slots.size
  claim @has(result) and @index_of(result) == index

  Cell { day: Day.all[index / @slots_per_day()], slot: index % @slots_per_day() }
}

internal fn Week.holds(self, index: Size, paint: Str) -> Bool {
  require index < @slots.size

  @slots[index] is some(name) and name == paint
}

// Returns the index that's this many slots on, going around the week's end.
internal fn Week.later(self, index: Size, steps: Size) -> Size {
  require index < @slots.size, steps <= @slots.size
  claim result < @slots.size and result == (index + steps) % @slots.size

  if index + steps < @slots.size { index + steps } else { index + steps - @slots.size }
}

internal fn Week.previous(self, index: Size) -> Size {
  require index < @slots.size

  @later(index, @slots.size - 1)
}

// Counts the slots from one index forward to another, going around the week's end.
internal spec fn Week.steps_from(self, start: Int, index: Int) -> Int {
  if start <= index { index - start } else { index + @slots.size - start }
}

// Returns the time between the starts of two slots, the shorter way around the week.
pub spec fn Week.minutes_between(self, a: Int, b: Int) -> Int {
  @slots_between(a, b) * @slot_minutes
}

internal spec fn Week.slots_between(self, a: Int, b: Int) -> Int {
  min(@steps_from(a, b), @steps_from(b, a))
}

// Counts the grid day's slots that differ from the slot before, which at the day start is the last
// one of the day before.
pub fn Week.changes_on(self, day: Day) -> Size {
  claim result == range_list(0, @slots_per_day()).count(slot => @changes_at(day, slot))

  var changes = 0
  for slot in 0..@slots_per_day() {
    invariant changes == range_list(0, slot).count(earlier => @changes_at(day, earlier))

    index = @index_of(Cell { day, slot })
    if @slots[index] != @slots[@previous(index)] { changes += 1 }
  }

  changes
}

pub spec fn Week.changes_at(self, day: Day, slot: Int) -> Bool {
  if not (0 <= slot < @slots_per_day()) { return false }

  before = if slot > 0 { @day(day)[slot - 1] } else { @day(day.plus(6))[@slots_per_day() - 1] }
  @day(day)[slot] != before
}
