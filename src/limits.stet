// What the developer decides: the slot size, the kinds of paint and the limits on a week.

import ./minutes { ClockMinute, DayMinute, Minute, clock_time, minutes_per_day }
import ./runs { Paint }
import ./weeks { Cell, Day, Grid, SlotMinutes, Week }

// A clock time on each of these calendar days that can't be changed. If `end` is before `start`, it
// ends on the next day. The two can't be equal, since that could mean no time or all day.
pub data BlockedTime { days: List<Day>, start: Minute = 0, end: Minute = minutes_per_day }
  where start != end and start < minutes_per_day

// Names are compared in pairs, since an importer's `must not panic` gives up on counting them.
pub type Paints = List<Paint>
  where not it.is_empty() and every at, paint in it {
    every earlier in it[..at] { earlier.name != paint.name }
  }

// What to do when an edit would leave a run shorter than its minimum.
pub type Slivers =
  // A stroke's own paint grows to its minimum if there's room. Any other sliver is dropped.
  | grow
  // A stroke's own paint gives way to what was there before. Any other sliver is erased.
  | drop
  | refuse

pub data Rules {
  slot_minutes: SlotMinutes,
  paints: Paints,
  blocked: List<BlockedTime> = [],
  max_daily_changes: Size? = none,
  slivers: Slivers = :grow,
  // The grid's first column, which decides what days lie between a stroke's two ends.
  first_day: Day = :monday,
  // When each grid day starts. For a number from outside, use `with_day_start`.
  day_start: ClockMinute = 0,
} where day_start % slot_minutes == 0

internal fn Rules.grid(self) -> Grid { Grid { slot_minutes: @slot_minutes, day_start: @day_start } }

// Returns these rules with another day start, or none if that isn't a time at which a slot begins.
pub fn Rules.with_day_start(self, minutes: Int) -> Rules? {
  claim (result is not none) == (0 <= minutes < 24 * 60 and minutes % @slot_minutes == 0)
  claim if result is some(rules) { rules == Rules { ..self, day_start: minutes } }

  day_start = try ClockMinute.of(minutes)
  if day_start % @slot_minutes != 0 { return none }

  Rules { ..self, day_start }
}

internal fn Rules.has_paint(self, name: Str) -> Bool {
  claim result == any paint in @paints { paint.name == name }

  @paints.any(paint => paint.name == name)
}

pub fn Rules.column_of(self, day: Day) -> Size {
  claim result < 7 and @columns()[result] == day

  (Int(day) + 7 - Int(@first_day)) % 7
}

// Lists the days in the order that the grid shows them.
pub fn Rules.columns(self) -> List<Day> {
  claim result.size == 7 and result[0] == @first_day
  claim every column in 1..7 { result[column] == result[column - 1].plus(1) }

  List.filled_by(7, column => @first_day.plus(column))
}

// Returns the cell at a column and row of the grid, or the nearest one to a place outside it, so
// that a stroke can follow a pointer that has strayed over the edge.
pub fn Rules.nearest_cell(self, column: Int, row: Int) -> Cell {
  claim result.slot < minutes_per_day / @slot_minutes
  claim if 0 <= column < 7 { @column_of(result.day) == column }
  claim if 0 <= row < minutes_per_day / @slot_minutes { result.slot == row }

  last_slot = minutes_per_day / @slot_minutes - 1
  Cell { day: @first_day.plus(column.clamp(0, 6)), slot: row.clamp(0, last_slot) }
}

// A way in which a week breaks the rules.
pub type Violation =
  | unknown_paint(name: Text)
  // The calendar day and clock time at which the run begins.
  | too_short(paint: Paint, day: Day, start: Minute)
  // This day is a grid day.
  | too_many_changes(day: Day, limit: Size)

Violation is Shown {
  fn text(self) -> Text {
    match self {
      :unknown_paint(name) => "there's no paint named {name}"
      :too_short(paint, day, start) => "{paint.name} from {day.short_name} {clock_time(start)} would last less than {paint.min_minutes} minutes"
      :too_many_changes(day, limit) =>
        "{day.short_name} would have more than {limit.with_noun("change", "changes")}"
    }
  }
}

// A slot is blocked if any part of it is.
pub fn Rules.is_blocked(self, cell: Cell) -> Bool {
  require cell.slot < minutes_per_day / @slot_minutes
  claim result == any time in @blocked {
    begins = weeks.calendar_time(cell.day, @day_start + cell.slot * @slot_minutes)
    any minute in begins.minute..begins.minute + @slot_minutes { time.includes(begins.day, minute) }
  }

  // Midnight is on a slot boundary too, so the whole slot is on one calendar day.
  start = weeks.calendar_time(cell.day, @day_start + cell.slot * @slot_minutes)
  @blocked.any(time => time.overlaps(start.day, start.minute, start.minute + @slot_minutes))
}

fn BlockedTime.overlaps(self, day: Day, start: ClockMinute, end: DayMinute) -> Bool {
  require start < end
  claim result == any minute in start..end { @includes(day, minute) }

  // If the two share any minute, they share the start of one of them.
  prove if @includes(day, start) or (start < @start < end and @includes(day, @start)) {
    any minute in start..end { @includes(day, minute) }
  }

  if @start < @end { return @days.has(day) and start < @end and @start < end }

  (@days.has(day) and @start < end) or (@days.has(day.plus(6)) and start < @end)
}

pub spec fn BlockedTime.includes(self, day: Day, minute: Int) -> Bool {
  end = if @start < @end { @end } else { @end + minutes_per_day }
  (@days.has(day) and @start <= minute < end)
    or (@days.has(day.plus(6)) and minute + minutes_per_day < end)
}

// Returns the first way in which the week breaks these rules, if it does. It goes by the week's own
// slots and day start.
pub fn Rules.violation(self, week: Week) -> Violation? {
  claim @is_verdict_on(week, result)

  for slot in week.slots {
    if slot is some(name) and not @has_paint(name) { return :unknown_paint(name) }
  }

  for paint in @paints {
    sliver = runs.slivers(week, paint).first() else continue
    start = week.start_of(week.cell_at(sliver.start))
    return :too_short(paint, start.day, start.minute)
  }

  limit = try @max_daily_changes
  day = try Day.all.first_where(day => week.changes_on(day) > limit)
  :too_many_changes(day, limit)
}

// There's no violation if the week keeps the rules, and otherwise there's a true one.
pub spec fn Rules.is_verdict_on(self, week: Week, verdict: Violation?) -> Bool {
  if verdict is some(violation) {
    not @allow(week) and @are_broken_as(week, violation)
  } else {
    @allow(week)
  }
}

// The week breaks the rules in just the way, and at just the place, that the violation names.
pub spec fn Rules.are_broken_as(self, week: Week, violation: Violation) -> Bool {
  match violation {
    :unknown_paint(name) => (any slot in week.slots { slot == name })
      and every paint in @paints { paint.name != name }
    :too_short(paint, day, start) => @paints.has(paint) and any index in 0..week.slots.size {
      time = week.start_of(week.cell_at(index))
      time.day == day and time.minute == start and runs.starts_sliver(week, index, paint)
    }
    :too_many_changes(day, limit) => @max_daily_changes == limit and week.changes_on(day) > limit
  }
}

pub spec fn Rules.allow(self, week: Week) -> Bool {
  (every slot in week.slots {
    if slot is some(name) {
      any paint in @paints { paint.name == name }
    }
  })
    and @allow_lengths(week)
    and (if @max_daily_changes is some(limit) {
      every day: Day { week.changes_on(day) <= limit }
    })
}

pub spec fn Rules.allow_lengths(self, week: Week) -> Bool {
  every paint in @paints { runs.has_no_sliver(week, paint) }
}

pub spec fn Rules.keep_blocked(self, before: Week, after: Week) -> Bool {
  before.slot_minutes == @slot_minutes
    and after.slot_minutes == @slot_minutes
    and every index in 0..before.slots.size {
      if @is_blocked(before.cell_at(index)) { after.slots[index] == before.slots[index] }
    }
}
