// Turns a summary back into a week.

part of summaries

// Returns the week with the summary's own day start. Each slot gets its own copy of its paint's
// name. For a summary from outside, use `Painter.open`, which checks the names first.
pub fn Summary.expand(self, slot_minutes: SlotMinutes) -> Week fails SummaryError {
  claim succeeds
    == (@day_start % slot_minutes == 0 and every day: Day { @is_usable_on(day, slot_minutes) })
  claim if fails SummaryError(error) { @is_wrong_as(error, slot_minutes) }
  claim if succeeds {
    result.grid() == Grid { slot_minutes, day_start: @day_start }
  }

  claim if succeeds {
    every day: Day {
      spans.describes(@spans_on(day), result.day(day), slot_minutes, @day_start)
    }
  }

  if @day_start % slot_minutes != 0 { fail day_start_error(@day_start) }

  var week = Week.empty(slot_minutes, @day_start)
  for at, day in Day.all {
    invariant every done: Day {
      if Int(done) < at {
        @is_usable_on(done, slot_minutes)
          and spans.describes(@spans_on(done), week.day(done), slot_minutes, @day_start)
      }
    }

    if @groups.count(group => group.days.has(day)) > 1 { fail :repeated_day(day) }

    slots = spans.to_slots(@spans_on(day), slot_minutes, @day_start) catch misfit {
      fail :misfit(day, misfit)
    }

    week.set_day(day, slots)
  }

  week
}

pub spec fn Summary.is_usable_on(self, day: Day, slot_minutes: SlotMinutes) -> Bool {
  @groups.count(group => group.days.has(day)) <= 1
    and spans.fit_together(@spans_on(day), slot_minutes, @day_start)
}

pub spec fn Summary.is_wrong_as(self, error: SummaryError, slot_minutes: SlotMinutes) -> Bool {
  match error.fault() {
    :repeated_day(day) => @groups.count(group => group.days.has(day)) > 1
    :day_start_inside_slot(start) => start == @day_start and start % slot_minutes != 0
    :misfit(day, misfit) => misfit.is_true_of(@spans_on(day), slot_minutes)
  }
}
