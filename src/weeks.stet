// A week of time slots, each of which is empty or holds the name of a paint.

pub const minutes_per_day = 24 * 60

pub table Day | short_name: Str {
  monday      | "Mon"
  tuesday     | "Tue"
  wednesday   | "Wed"
  thursday    | "Thu"
  friday      | "Fri"
  saturday    | "Sat"
  sunday      | "Sun"
}

// Returns the day that's this many days on, going around the week's end.
pub fn Day.plus(self, days: Size) -> Day {
  claim Int(result) == (Int(self) + days) % 7

  Day.all[(Int(self) + days) % 7]
}

// A slot's length has to divide the day, so that each day has the same slots.
pub type SlotMinutes = Int where 1 <= it <= minutes_per_day and minutes_per_day % it == 0

// One slot of one day. Slot 0 starts at midnight.
pub data Cell { day: Day, slot: Size }

// The slots run from Monday's first to Sunday's last, and a position among them is an "index".
pub type Week { pub readonly slot_minutes: SlotMinutes, internal slots: List<Text?> }
  where slots.size == 7 * (minutes_per_day / slot_minutes)

pub Week is Equal

pub fn Week.empty(slot_minutes: SlotMinutes) -> Week {
  claim result.slot_minutes == slot_minutes
  claim every slot in result.slots { slot is none }

  Week { slot_minutes, slots: List.filled(7 * (minutes_per_day / slot_minutes), none) }
}

pub fn Week.slots_per_day(self) -> Size {
  claim result * @slot_minutes == 24 * 60

  minutes_per_day / @slot_minutes
}

pub fn Week.has(self, cell: Cell) -> Bool { cell.slot < @slots_per_day() }

// Returns the name of the cell's paint, or none if it's empty.
pub fn Week.get(self, cell: Cell) -> Text? {
  require @has(cell)
  claim result == @day(cell.day)[cell.slot]

  @slots[@index_of(cell)]
}

// Returns a day's slots, from midnight on.
pub fn Week.day(self, day: Day) -> [Text?] {
  claim result.size == @slots_per_day()
  claim every slot, paint in result { paint == @slots[@index_of(Cell { day, slot })] }

  first = Int(day) * @slots_per_day()
  @slots[first..first + @slots_per_day()]
}

internal fn Week.set_day(edit self, day: Day, slots: [Text?]) {
  require slots.size == @slots_per_day()
  claim @slot_minutes == old @slot_minutes
  claim @day(day) == slots
  claim every other: Day { other == day or @day(other) == (old self).day(other) }
  claim every index, slot in @slots {
    slot
      == if @cell_at(index).day == day {
        slots[@cell_at(index).slot]
      } else {
        (old self).slots[index]
      }
  }

  for slot, paint in slots { @slots[@index_of(Cell { day, slot })] = paint }
}

internal fn Week.index_of(self, cell: Cell) -> Size {
  require @has(cell)
  claim result < @slots.size and result == Int(cell.day) * @slots_per_day() + cell.slot

  Int(cell.day) * @slots_per_day() + cell.slot
}

internal fn Week.cell_at(self, index: Size) -> Cell {
  require index < @slots.size
  claim @has(result) and @index_of(result) == index

  Cell { day: Day.all[index / @slots_per_day()], slot: index % @slots_per_day() }
}

internal fn Week.holds(self, index: Size, paint: Str) -> Bool {
  require index < @slots.size

  @slots[index] is some(name) and name == paint
}

// Returns the index that's this many slots on, going around the week's end.
internal fn Week.later(self, index: Size, steps: Size) -> Size {
  require index < @slots.size, steps <= @slots.size
  claim result < @slots.size and result == (index + steps) % @slots.size

  if index + steps < @slots.size { index + steps } else { index + steps - @slots.size }
}

internal fn Week.previous(self, index: Size) -> Size {
  require index < @slots.size

  @later(index, @slots.size - 1)
}

// Counts the slots from one index forward to another, going around the week's end.
internal spec fn Week.steps_from(self, start: Int, index: Int) -> Int {
  if start <= index { index - start } else { index + @slots.size - start }
}

// Returns the time between the starts of two slots, the shorter way around the week.
pub spec fn Week.minutes_between(self, a: Int, b: Int) -> Int {
  @slots_between(a, b) * @slot_minutes
}

internal spec fn Week.slots_between(self, a: Int, b: Int) -> Int {
  min(@steps_from(a, b), @steps_from(b, a))
}

// Counts the day's slots that differ from the slot before, which at midnight is the last one of the
// day before.
pub fn Week.changes_on(self, day: Day) -> Size {
  claim result == range_list(0, @slots_per_day()).count(slot => @changes_at(day, slot))

  var changes = 0
  for slot in 0..@slots_per_day() {
    invariant changes == range_list(0, slot).count(earlier => @changes_at(day, earlier))

    index = @index_of(Cell { day, slot })
    if @slots[index] != @slots[@previous(index)] { changes += 1 }
  }

  changes
}

pub spec fn Week.changes_at(self, day: Day, slot: Int) -> Bool {
  if not (0 <= slot < @slots_per_day()) { return false }

  before = if slot > 0 { @day(day)[slot - 1] } else { @day(day.plus(6))[@slots_per_day() - 1] }
  @day(day)[slot] != before
}
