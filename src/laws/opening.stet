// Laws about the hours of a week that's opened. This file is only here for its proofs.

part of painters

// If a saved week opens, each minute of the calendar week has just the paint that was saved for it.
pub proof fn opens_by_the_clock(rules: Rules, saved: Summary, time: CalendarTime, name: Str) {
  claim if Painter.open(rules, saved) returns opened {
    (opened.week.paint_at(time) == name) == saved.paints(time, name)
  }

  summaries.expands_by_the_clock(saved, rules.slot_minutes, time, name)
}

// Saving a week and opening it never moves its hours, whatever the two day starts and slot sizes.
pub proof fn reopening_moves_nothing(painter: Painter, rules: Rules, time: CalendarTime) {
  claim if Painter.open(rules, painter.summary()) returns opened {
    opened.week.paint_at(time) == painter.week.paint_at(time)
  }

  saved = painter.summary()
  if Painter.open(rules, saved) returns opened {
    paint = opened.week.paint_at(time) else painter.week.paint_at(time)
    if paint is some(name) {
      summaries.expands_by_the_clock(saved, painter.rules.slot_minutes, time, name)
      opens_by_the_clock(rules, saved, time, name)
    }
  }
}
