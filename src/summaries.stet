// The compact form of a week, in which days that match are listed together.

part saved_form

import json { Json }
import ./minutes { ClockMinute, clock_time, minutes_per_day }
import ./spans { Span }
import ./weeks { CalendarTime, Cell, Day, Grid, SlotMinutes, Week }

// Grid days that have the same hours. If they have no paint, there are no spans.
pub data Group { days: List<Day>, spans: List<Span> }

// A summary is in minutes and names, so it outlives a change to the slot size or to the order of
// the paints.
pub data Summary { day_start: ClockMinute = 0, groups: List<Group> }
  where every group in groups {
    every span in group.spans { span.is_in_day(day_start) }
  }, "has a span that's outside the 24 hours from its day start"

pub type SummaryError =
  // A day's second group might be meant to add to its first or to replace it.
  | repeated_day(Day)
  // This also covers a day start that's inside a slot, which `misfit_day_start` picks out. A case
  // of its own would stop every importer that matches on these from compiling.
  | misfit(Day, spans.Misfit)

// Returns the saved day start, if the error is that it falls inside a slot. The span that doesn't
// fit is then a whole grid day, with no paint.
pub fn SummaryError.misfit_day_start(self) -> ClockMinute? {
  :misfit(_, :between_slots(span)) = self else return none
  start = try ClockMinute.of(span.start)
  if start > 0 and span == whole_day(start) { start } else { none }
}

fn whole_day(day_start: ClockMinute) -> Span {
  Span { start: day_start, end: day_start + minutes_per_day, paint: "" }
}

// Writes a line for each group that has days and paint, such as "Mon-Wed, Fri: 09:00-17:00 open".
pub fn Summary.lines(self) -> List<Text> {
  @groups.filter(group => not group.days.is_empty() and not group.spans.is_empty()).map(group => {
    "{day_ranges(group.days)}: {group.spans.map(span => "{span}").join(", ")}"
  })
}

fn day_ranges(days: [Day]) -> Text {
  stretches = Day.all.split_where(day => not days.has(day))
  stretches
    .filter_map(stretch => {
      first = try stretch.first()
      last = try stretch.last()
      if first == last { "{first.short_name}" } else { "{first.short_name}-{last.short_name}" }
    })
    .join(", ")
}

SummaryError is Shown {
  fn text(self) -> Text {
    if @misfit_day_start() is some(start) {
      return "the saved day start, {clock_time(start)}, is inside a slot"
    }

    match self {
      :repeated_day(day) => "{day.short_name} is in more than one group"
      :misfit(day, :between_slots(span)) => "{day.short_name} {span} starts or ends inside a slot"
      :misfit(day, :overlaps_other_paint(span)) => "{day.short_name} {span} overlaps another paint"
    }
  }
}

// Each day is in one group, and the groups are in the order of their first days, from Monday.
pub fn Summary.of(week: Week) -> Summary {
  claim result.day_start == week.day_start
  claim every day: Day { result.groups.count(group => group.days.has(day)) == 1 }
  claim every group in result.groups { not group.days.is_empty() and spans.is_compact(group.spans) }
  claim every group in result.groups {
    every day in group.days {
      group.spans == spans.from_slots(week.day(day), week.slot_minutes, week.day_start)
    }
  }

  claim every group in result.groups {
    every day in group.days {
      every other: Day { group.days.has(other) == (week.day(other) == week.day(day)) }
    }
  }

  var groups = List<Group>()
  for at, day in Day.all {
    invariant every other: Day {
      groups.count(group => group.days.has(other)) <= 1
        and (Int(other) >= at or groups.count(group => group.days.has(other)) == 1)
    }

    // A group has all of its matching days from the start, so a new day matches none of them.
    invariant every group in groups {
      every member in group.days {
        every other: Day {
          group.days.has(other) == (week.day(other) == week.day(member))
        }
      }
    }

    if groups.any(group => group.days.has(day)) { continue }

    prove every group in groups {
      every member in group.days { week.day(member) != week.day(day) }
    }

    groups.push(Group {
      days: Day.all.filter(other => week.day(other) == week.day(day)),
      spans: spans.from_slots(week.day(day), week.slot_minutes, week.day_start),
    })
  }

  Summary { day_start: week.day_start, groups }
}

// A day that's in no group is empty.
pub fn Summary.spans_on(self, day: Day) -> [Span] {
  claim if any group in @groups { group.days.has(day) } {
    any group in @groups { group.days.has(day) and group.spans == result }
  } else {
    result.is_empty()
  }

  claim every span in result { span.is_in_day(@day_start) }

  group = @groups.first_where(group => group.days.has(day)) else return []
  group.spans
}

// Some span gives this paint to the time, on its own calendar day or from the day before.
pub spec fn Summary.paints(self, time: CalendarTime, name: Str) -> Bool {
  (any span in @spans_on(time.day) { span.paint == name and span.start <= time.minute < span.end })
    or any span in @spans_on(time.day.plus(6)) {
      span.paint == name and span.start <= time.minute + 24 * 60 < span.end
    }
}

pub spec fn Summary.has_paint(self, name: Str) -> Bool {
  any group in @groups {
    not group.days.is_empty() and any span in group.spans { span.paint == name }
  }
}

// Returns the week with the summary's own day start. Each slot gets its own copy of its paint's
// name. For a summary from outside, use `Painter.open`, which checks the names first.
pub fn Summary.expand(self, slot_minutes: SlotMinutes) -> Week fails SummaryError {
  claim succeeds
    == (@day_start % slot_minutes == 0 and every day: Day { @is_usable_on(day, slot_minutes) })
  claim if fails SummaryError(error) { @is_wrong_as(error, slot_minutes) }
  claim if succeeds {
    result.grid() == Grid { slot_minutes, day_start: @day_start }
  }

  claim if succeeds {
    every day: Day {
      spans.describes(@spans_on(day), result.day(day), slot_minutes, @day_start)
    }
  }

  if @day_start % slot_minutes != 0 { fail :misfit(:monday, :between_slots(whole_day(@day_start))) }

  var week = Week.empty(slot_minutes, @day_start)
  for at, day in Day.all {
    invariant every done: Day {
      if Int(done) < at {
        @is_usable_on(done, slot_minutes)
          and spans.describes(@spans_on(done), week.day(done), slot_minutes, @day_start)
      }
    }

    if @groups.count(group => group.days.has(day)) > 1 { fail :repeated_day(day) }

    slots = spans.to_slots(@spans_on(day), slot_minutes, @day_start) catch misfit {
      fail :misfit(day, misfit)
    }

    week.set_day(day, slots)
  }

  week
}

pub spec fn Summary.is_usable_on(self, day: Day, slot_minutes: SlotMinutes) -> Bool {
  @groups.count(group => group.days.has(day)) <= 1
    and spans.fit_together(@spans_on(day), slot_minutes, @day_start)
}

pub spec fn Summary.is_wrong_as(self, error: SummaryError, slot_minutes: SlotMinutes) -> Bool {
  if error.misfit_day_start() is some(start) {
    return start == @day_start and start % slot_minutes != 0
  }

  match error {
    :repeated_day(day) => @groups.count(group => group.days.has(day)) > 1
    :misfit(day, misfit) => misfit.is_true_of(@spans_on(day), slot_minutes)
  }
}

pub proof fn expands_back(week: Week) {
  claim Summary.of(week).expand(week.slot_minutes) == week

  summary = Summary.of(week)
  prove every day: Day {
    spans.describes(summary.spans_on(day), week.day(day), week.slot_minutes, week.day_start)
  }

  if summary.expand(week.slot_minutes) returns expanded {
    prove every day: Day { expanded.day(day) == week.day(day) } by {
      spans.describes_one_day(
        summary.spans_on(day),
        expanded.day(day),
        week.day(day),
        week.slot_minutes,
        week.day_start,
      )
    }
  }
}

// Each minute of an expanded week has just the paint that the summary's times give it.
pub proof fn expands_by_the_clock(
  summary: Summary,
  slot_minutes: SlotMinutes,
  time: CalendarTime,
  name: Str,
) {
  claim if summary.expand(slot_minutes) returns week {
    (week.paint_at(time) == name) == summary.paints(time, name)
  }

  if summary.expand(slot_minutes) returns week {
    cell = week.cell_holding(time)
    minute = if time.minute >= summary.day_start {
      time.minute
    } else {
      time.minute + minutes_per_day
    }

    prove cell.slot == (minute - summary.day_start) / slot_minutes
    prove every span in summary.spans_on(cell.day) {
      spans.covers(span, cell.slot, slot_minutes, summary.day_start)
        == (span.start <= minute < span.end)
    } by {
      spans.covers_by_the_minute(span, minute, slot_minutes, summary.day_start)
    }

    prove summary.paints(time, name) == any span in summary.spans_on(cell.day) {
      span.paint == name and span.start <= minute < span.end
    }
  }
}

pub proof fn keeps_paint(summary: Summary, slot_minutes: SlotMinutes, name: Str) {
  require summary.has_paint(name)
  claim if summary.expand(slot_minutes) returns week {
    any slot in week.slots { slot == name }
  }

  if summary.expand(slot_minutes) returns week {
    // No day is in two groups, so each group's spans are the ones that were expanded.
    prove every group in summary.groups {
      every day in group.days { summary.spans_on(day) == group.spans }
    }

    prove any day: Day {
      any span in summary.spans_on(day) { span.paint == name }
    }

    prove every day: Day {
      every span in summary.spans_on(day) {
        slot = (span.start - summary.day_start) / slot_minutes
        week.slots[week.index_of(Cell { day, slot })] == span.paint
      }
    } by {
      prove spans.covers(
        span,
        (span.start - summary.day_start) / slot_minutes,
        slot_minutes,
        summary.day_start,
      )
    }
  }
}
