// The state of someone's painting: the week, the chosen paint, the cursor and the stroke under way.

part keys, laws/blocked, laws/strokes, laws/fills, laws/reach, laws/opening

import ./edits { Action, Block, Preview }
import ./limits { Rules, Violation }
import ./minutes { minutes_per_day }
import ./runs { Paint }
import ./slivers
import ./summaries { Group, Summary, SummaryError }
import ./weeks { CalendarTime, Cell, Day, Week }

// A stroke covers the block from its first cell to the cursor. It writes nothing until it's
// released, so there's nothing to put back when it shrinks.
pub data Stroke { first: Cell, action: Action }

pub type Painter {
  pub readonly rules: Rules,
  // The week as of the last edit that was kept. During a stroke, draw `preview().week` instead.
  pub readonly week: Week,
  pub readonly brush: Paint,
  pub readonly cursor: Cell,
  pub readonly stroke: Stroke? = none,
  // The day that the `paste_day` key copies from.
  pub readonly source_day: Day? = none,
}
  // This isn't a claim, so that an importer's `must not panic` can rely on it without our proofs.
  where week.grid() == rules.grid()
    and week.has(cursor)
    and (if stroke is some(under_way) { week.has(under_way.first) })
  claim @rules.allow(@week)
  claim @rules.paints.has(@brush)
  claim if @stroke is some(stroke) and stroke.action is :paint(paint) { @rules.paints.has(paint) }
  claim every pub method {
    @rules == old @rules and @rules.keep_blocked(old @week, @week)
  }

// Starts with an empty week.
pub fn Painter.new(take rules: Rules) -> Painter {
  claim result.rules == old rules and result.is_fresh()
  claim every slot in result.week.slots { slot is none }

  starting_with(rules, Week.empty(rules.slot_minutes, rules.day_start))
}

// Starts with a saved week, which has to keep the rules. It may have paint in blocked slots. If it
// was saved with another day start, each paint keeps its calendar day and clock time.
pub fn Painter.open(take rules: Rules, saved: Summary) -> Painter fails SummaryError | Violation {
  claim succeeds
    == (saved.expand(rules.slot_minutes) returns week
      and rules.allow(week.starting_at(rules.day_start)))
  claim if succeeds { result.rules == old rules and result.is_fresh() }
  claim if succeeds {
    result.week == saved.expand(rules.slot_minutes).starting_at(rules.day_start)
  }

  // An unknown paint is reported before any other fault, unless its group has no days.
  claim every group in saved.groups {
    if not group.days.is_empty() and group.spans.any(span => not rules.has_paint(span.paint)) {
      fails Violation.unknown_paint(_)
    }
  }

  claim if fails SummaryError(error) { saved.is_wrong_as(error, rules.slot_minutes) }
  claim if fails Violation(violation) {
    if saved.expand(rules.slot_minutes) returns week {
      rules.are_broken_as(week.starting_at(rules.day_start), violation)
    } else {
      violation is :unknown_paint(name) and saved.has_paint(name) and not rules.has_paint(name)
    }
  }

  // Expanding copies a name into each slot that it covers, so a long one could fill memory.
  if first_unknown_paint(rules, saved) is some(name) {
    proof summaries.keeps_paint(saved, rules.slot_minutes, name)
    fail Violation.unknown_paint(name)
  }

  week = saved.expand(rules.slot_minutes).starting_at(rules.day_start)
  if rules.violation(week) is some(violation) { fail violation }
  starting_with(rules, week)
}

// Looks at the days from Monday. A day may be in several groups, since that isn't checked yet.
fn first_unknown_paint(rules: Rules, saved: Summary) -> Text? {
  claim if result is some(name) { saved.has_paint(name) and not rules.has_paint(name) }
  claim if result is none {
    every group in saved.groups { group.days.is_empty() or knows_paints(rules, group) }
  }

  for at, day in Day.all {
    invariant every group in saved.groups {
      if any done in group.days { Int(done) < at } { knows_paints(rules, group) }
    }

    for group in saved.groups {
      if not group.days.has(day) { continue }

      for span in group.spans {
        if not rules.has_paint(span.paint) { return span.paint }
      }
    }
  }

  none
}

spec fn knows_paints(rules: Rules, group: Group) -> Bool {
  every span in group.spans { rules.has_paint(span.paint) }
}

fn starting_with(take rules: Rules, take week: Week) -> Painter {
  require week.grid() == rules.grid()
  proved require rules.allow(week)

  Painter { brush: rules.paints[0], cursor: Cell { day: rules.first_day, slot: 0 }, rules, week }
}

// It has the first paint, its cursor is on the grid's first cell, and nothing is under way.
pub spec fn Painter.is_fresh(self) -> Bool {
  @brush == @rules.paints[0]
    and @cursor == Cell { day: @rules.first_day, slot: 0 }
    and @stroke is none
    and @source_day is none
}

pub fn Painter.summary(self) -> Summary {
  claim result == Summary.of(@week)
  claim result.expand(@rules.slot_minutes) == @week by { summaries.expands_back(@week) }

  Summary.of(@week)
}

// Chooses the paint for the strokes that start from now on.
pub fn Painter.choose(edit self, name: Str) fails Violation {
  claim fails == every paint in @rules.paints { paint.name != name }
  claim if succeeds { @brush.name == name and @rules.paints.has(@brush) }
  claim if fails { fails :unknown_paint(name) and @brush == old @brush }
  claim identical(self, Painter { ..old self, brush: @brush })

  @brush = @rules.paints.first_where(paint => paint.name == name) else fail :unknown_paint(name)
}

// Starts a stroke, which erases if the cell already has the chosen paint and otherwise paints. A
// stroke that was never released is dropped.
pub fn Painter.press(edit self, cell: Cell) {
  require @week.has(cell)
  claim identical(self, Painter { ..old self, cursor: cell, stroke: @stroke })
  claim @stroke == @stroke_from(cell)

  action: Action = if @week.get(cell) == @brush.name { :erase } else { :paint(@brush) }
  @stroke = Stroke { first: cell, action }
  @cursor = cell
}

pub spec fn Painter.stroke_from(self, first: Cell) -> Stroke {
  require @week.has(first)

  Stroke { first, action: if @week.get(first) == @brush.name { :erase } else { :paint(@brush) } }
}

// Moves the cursor, and with it the far corner of any stroke.
pub fn Painter.drag(edit self, cell: Cell) {
  require @week.has(cell)
  claim identical(self, Painter { ..old self, cursor: cell })

  @cursor = cell
}

// Ends the stroke, keeps what its preview showed, and returns the cells that were adjusted. If that
// breaks a rule, the week stays as it was. With no stroke, this does nothing.
pub fn Painter.release(edit self) -> List<Cell> fails Violation {
  claim if (old self).preview().violation is some(violation) { fails violation } else { succeeds }
  claim @week == if succeeds { (old self).preview().week } else { old @week }
  claim if succeeds { result == (old self).preview().adjusted }
  claim if succeeds {
    every cell in result { @week.has(cell) }
  }

  claim identical(self, Painter { ..old self, week: @week, stroke: none })

  preview = @preview()
  @stroke = none
  keep_or_refuse(edit @week, preview)
}

pub fn Painter.cancel(edit self) {
  claim identical(self, Painter { ..old self, stroke: none })

  @stroke = none
}

// Returns the block that the stroke covers, including any blocked cells in it.
pub fn Painter.block(self) -> Block? {
  claim result == @stroke.map(stroke => edits.block_between(@rules, stroke.first, @cursor))

  stroke = try @stroke
  edits.block_between(@rules, stroke.first, @cursor)
}

// Returns what `release` would do now. With no stroke, that's the week as it is.
pub fn Painter.preview(self) -> Preview {
  claim result.week.grid() == @week.grid()
  claim @rules.keep_blocked(@week, result.week)
  claim @rules.is_verdict_on(result.week, result.violation)
  claim if @stroke is some(stroke) and @block() is some(block) {
    drawn = edits.drawn_stroke(@rules, @week, block, stroke.action)
    edits.is_faithful(@rules, drawn, result)
      and edits.settles_stroke(@rules, @week, drawn, stroke.action, result.week)
  } else {
    result.week == @week and result.adjusted.is_empty()
  }

  stroke = @stroke else return Preview { week: @week, adjusted: [], violation: none }
  edits.stroke(@rules, @week, edits.block_between(@rules, stroke.first, @cursor), stroke.action)
}

// Makes the target days match the source, apart from their blocked slots, and returns the cells
// that were adjusted. If that breaks a rule on any day, no day changes.
pub fn Painter.copy_day(edit self, source: Day, targets: [Day]) -> List<Cell> fails Violation {
  spec previewed = (old self).preview_copy(source, targets)

  claim if previewed.violation is some(violation) { fails violation } else { succeeds }
  claim @week == if succeeds { previewed.week } else { old @week }
  claim if succeeds { result == previewed.adjusted }
  claim if succeeds {
    every cell in result { @week.has(cell) }
  }

  claim @week.day(source) == (old @week).day(source)
  claim identical(self, Painter { ..old self, week: @week })

  preview = @preview_copy(source, targets)
  keep_or_refuse(edit @week, preview)
}

// Returns what `copy_day` would do now.
pub fn Painter.preview_copy(self, source: Day, targets: [Day]) -> Preview {
  claim result.week.grid() == @week.grid()
  claim @rules.keep_blocked(@week, result.week)
  claim @rules.is_verdict_on(result.week, result.violation)
  claim edits.is_faithful(@rules, edits.drawn_copy(@rules, @week, source, targets), result)
  claim edits.settles_copy(
    @rules,
    edits.drawn_copy(@rules, @week, source, targets),
    source,
    result.week,
  )

  edits.copy_day(@rules, @week, source, targets)
}

// Gives the chosen paint to all the empty time that isn't blocked, and returns the cells that it
// left empty because they'd make a sliver. If that breaks a rule on any day, no day changes.
pub fn Painter.fill(edit self) -> List<Cell> fails Violation {
  spec previewed = (old self).preview_fill()

  claim if previewed.violation is some(violation) { fails violation } else { succeeds }
  claim @week == if succeeds { previewed.week } else { old @week }
  claim if succeeds { result == previewed.adjusted }
  claim if succeeds {
    every cell in result { @week.has(cell) }
  }

  claim identical(self, Painter { ..old self, week: @week })

  preview = @preview_fill()
  keep_or_refuse(edit @week, preview)
}

// Returns what `fill` would do now.
pub fn Painter.preview_fill(self) -> Preview {
  claim result.week.grid() == @week.grid()
  claim @rules.keep_blocked(@week, result.week)
  claim @rules.is_verdict_on(result.week, result.violation)
  claim edits.is_faithful(@rules, edits.drawn_fill(@rules, @week, @brush), result)
  claim edits.settles_fill(@rules, edits.drawn_fill(@rules, @week, @brush), result.week)

  edits.fill(@rules, @week, @brush)
}

// Every edit ends here. Its preview becomes the week, or else its violation is the failure.
//
// `release`, `copy_day` and `fill` each claim this in their own words, because an importer's
// `must not panic` only uses a call's short claims, and loses these inside a spec function. This is
// inline so that it can see the steps too.
inline fn keep_or_refuse(edit week: Week, take preview: Preview) -> List<Cell> fails Violation {
  if preview.violation is some(violation) { fail violation }
  week = preview.week
  preview.adjusted
}
