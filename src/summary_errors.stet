// Why a summary can't be expanded.

part of summaries

pub type SummaryError =
  // A day's second group might be meant to add to its first or to replace it.
  | repeated_day(Day)
  // This also covers a day start that's inside a slot, which `misfit_day_start` picks out. A case
  // of its own would stop every importer that matches on these from compiling.
  | misfit(Day, spans.Misfit)

// Returns the saved day start, if the error is that it falls inside a slot. The span that doesn't
// fit is then a whole grid day, with no paint.
pub fn SummaryError.misfit_day_start(self) -> ClockMinute? {
  :misfit(_, :between_slots(span)) = self else return none
  start = try ClockMinute.of(span.start)
  if start > 0 and span == whole_day(start) { start } else { none }
}

fn whole_day(day_start: ClockMinute) -> Span {
  Span { start: day_start, end: day_start + minutes_per_day, paint: "" }
}

SummaryError is Shown {
  fn text(self) -> Text {
    if @misfit_day_start() is some(start) {
      return "the saved day start, {clock_time(start)}, is inside a slot"
    }

    match self {
      :repeated_day(day) => "{day.short_name} is in more than one group"
      :misfit(day, :between_slots(span)) => "{day.short_name} {span} starts or ends inside a slot"
      :misfit(day, :overlaps_other_paint(span)) => "{day.short_name} {span} overlaps another paint"
    }
  }
}
