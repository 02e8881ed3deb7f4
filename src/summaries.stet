// The compact form of a week, in which days that match are listed together.

part expanding, summary_errors, summary_lines, saved_form, laws/summaries

import json { Json }
import ./minutes { ClockMinute, clock_time, minutes_per_day }
import ./spans { Span }
import ./weeks { CalendarTime, Cell, Day, Grid, SlotMinutes, Week }

// Grid days that have the same hours. If they have no paint, there are no spans.
pub data Group { days: List<Day>, spans: List<Span> }

// A summary is in minutes and names, so it outlives a change to the slot size or to the order of
// the paints.
pub data Summary { day_start: ClockMinute = 0, groups: List<Group> }
  where every group in groups {
    every span in group.spans { span.is_in_day(day_start) }
  }, "has a span that's outside the 24 hours from its day start"

// Each day is in one group, and the groups are in the order of their first days, from Monday.
pub fn Summary.of(week: Week) -> Summary {
  claim result.day_start == week.day_start
  claim every day: Day { result.groups.count(group => group.days.has(day)) == 1 }
  claim every group in result.groups { not group.days.is_empty() and spans.is_compact(group.spans) }
  claim every group in result.groups {
    every day in group.days {
      group.spans == spans.from_slots(week.day(day), week.slot_minutes, week.day_start)
    }
  }

  claim every group in result.groups {
    every day in group.days {
      every other: Day { group.days.has(other) == (week.day(other) == week.day(day)) }
    }
  }

  var groups = List<Group>()
  for at, day in Day.all {
    invariant every other: Day {
      groups.count(group => group.days.has(other)) <= 1
        and (Int(other) >= at or groups.count(group => group.days.has(other)) == 1)
    }

    // A group has all of its matching days from the start, so a new day matches none of them.
    invariant every group in groups {
      every member in group.days {
        every other: Day {
          group.days.has(other) == (week.day(other) == week.day(member))
        }
      }
    }

    if groups.any(group => group.days.has(day)) { continue }

    prove every group in groups {
      every member in group.days { week.day(member) != week.day(day) }
    }

    groups.push(Group {
      days: Day.all.filter(other => week.day(other) == week.day(day)),
      spans: spans.from_slots(week.day(day), week.slot_minutes, week.day_start),
    })
  }

  Summary { day_start: week.day_start, groups }
}

// A day that's in no group is empty.
pub fn Summary.spans_on(self, day: Day) -> [Span] {
  claim if any group in @groups { group.days.has(day) } {
    any group in @groups { group.days.has(day) and group.spans == result }
  } else {
    result.is_empty()
  }

  claim every span in result { span.is_in_day(@day_start) }

  group = @groups.first_where(group => group.days.has(day)) else return []
  group.spans
}

// Some span gives this paint to the time, on its own calendar day or from the day before.
pub spec fn Summary.paints(self, time: CalendarTime, name: Str) -> Bool {
  (any span in @spans_on(time.day) { span.paint == name and span.start <= time.minute < span.end })
    or any span in @spans_on(time.day.plus(6)) {
      span.paint == name and span.start <= time.minute + 24 * 60 < span.end
    }
}

pub spec fn Summary.has_paint(self, name: Str) -> Bool {
  any group in @groups {
    not group.days.is_empty() and any span in group.spans { span.paint == name }
  }
}
