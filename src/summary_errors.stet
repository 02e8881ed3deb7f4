// Why a summary can't be expanded.

part of summaries

pub type SummaryError =
  // A day's second group might be meant to add to its first or to replace it.
  | repeated_day(Day)
  // This also covers a day start that's inside a slot, which `misfit_day_start` returns.
  | misfit(Day, spans.Misfit)

// Returns the saved day start, if the error is that it falls inside a slot.
pub fn SummaryError.misfit_day_start(self) -> ClockMinute? {
  if @fault() is :day_start_inside_slot(start) { start } else { none }
}

SummaryError is Shown {
  fn text(self) -> Text {
    match @fault() {
      :repeated_day(day) => "{day.short_name} is in more than one group"
      :day_start_inside_slot(start) => "the saved day start, {clock_time(start)}, is inside a slot"
      :misfit(day, :between_slots(span)) => "{day.short_name} {span} starts or ends inside a slot"
      :misfit(day, :overlaps_other_paint(span)) => "{day.short_name} {span} overlaps another paint"
    }
  }
}

// What an error means. SummaryError has no case for a day start that's inside a slot, since adding
// one would stop every importer that matches on it from compiling. So that fault travels as a
// misfit on Monday, of a made-up span that lasts the whole grid day and has no paint. A real span
// like that only misfits if its day start does. Only the three functions below need to know this.
type Fault = repeated_day(Day) | day_start_inside_slot(ClockMinute) | misfit(Day, read spans.Misfit)

fn day_start_error(day_start: ClockMinute) -> SummaryError {
  :misfit(:monday, :between_slots(stand_in_for(day_start)))
}

fn SummaryError.fault(self) -> Fault {
  match self {
    :repeated_day(day) => :repeated_day(day)
    :misfit(_, :between_slots(span))
      if ClockMinute.of(span.start) is some(start) and start > 0 and span == stand_in_for(start) =>
        :day_start_inside_slot(start)
    :misfit(day, misfit) => :misfit(day, misfit)
  }
}

fn stand_in_for(day_start: ClockMinute) -> Span {
  Span { start: day_start, end: day_start + minutes_per_day, paint: "" }
}
