// Laws about what a summary expands to. This file is only here for its proofs.

part of summaries

pub proof fn expands_back(week: Week) {
  claim Summary.of(week).expand(week.slot_minutes) == week

  summary = Summary.of(week)
  prove every day: Day {
    spans.describes(summary.spans_on(day), week.day(day), week.slot_minutes, week.day_start)
  }

  if summary.expand(week.slot_minutes) returns expanded {
    prove every day: Day { expanded.day(day) == week.day(day) } by {
      spans.describes_one_day(
        summary.spans_on(day),
        expanded.day(day),
        week.day(day),
        week.slot_minutes,
        week.day_start,
      )
    }
  }
}

// Each minute of an expanded week has just the paint that the summary's times give it.
pub proof fn expands_by_the_clock(
  summary: Summary,
  slot_minutes: SlotMinutes,
  time: CalendarTime,
  name: Str,
) {
  claim if summary.expand(slot_minutes) returns week {
    (week.paint_at(time) == name) == summary.paints(time, name)
  }

  if summary.expand(slot_minutes) returns week {
    cell = week.cell_holding(time)
    minute = if time.minute >= summary.day_start {
      time.minute
    } else {
      time.minute + minutes_per_day
    }

    prove cell.slot == (minute - summary.day_start) / slot_minutes
    prove every span in summary.spans_on(cell.day) {
      spans.covers(span, cell.slot, slot_minutes, summary.day_start)
        == (span.start <= minute < span.end)
    } by {
      spans.covers_by_the_minute(span, minute, slot_minutes, summary.day_start)
    }

    prove summary.paints(time, name) == any span in summary.spans_on(cell.day) {
      span.paint == name and span.start <= minute < span.end
    }
  }
}

pub proof fn keeps_paint(summary: Summary, slot_minutes: SlotMinutes, name: Str) {
  require summary.has_paint(name)
  claim if summary.expand(slot_minutes) returns week {
    any slot in week.slots { slot == name }
  }

  if summary.expand(slot_minutes) returns week {
    // No day is in two groups, so each group's spans are the ones that were expanded.
    prove every group in summary.groups {
      every day in group.days { summary.spans_on(day) == group.spans }
    }

    prove any day: Day {
      any span in summary.spans_on(day) { span.paint == name }
    }

    prove every day: Day {
      every span in summary.spans_on(day) {
        slot = (span.start - summary.day_start) / slot_minutes
        week.slots[week.index_of(Cell { day, slot })] == span.paint
      }
    } by {
      prove spans.covers(
        span,
        (span.start - summary.day_start) / slot_minutes,
        slot_minutes,
        summary.day_start,
      )
    }
  }
}
