// Laws about how far an edit can reach, so that one on Monday can't spoil Thursday's hours. This
// file is only here for its proofs.

part of painters

// A stroke only changes cells that are close to its block: no further than its own paint can grow,
// plus the minimum length of the paint that the cell had.
pub proof fn stroke_stays_near(painter: Painter, stroke: Stroke, block: Block, cell: Cell) {
  require painter.stroke == stroke and painter.block() == block and painter.week.has(cell)
  require painter.preview().week.get(cell) != painter.week.get(cell)
  claim is_near(
    painter.week,
    block,
    painter.week.index_of(cell),
    growth_of(painter.rules, stroke.action) + minimum_of(painter.rules, painter.week.get(cell)),
  )

  (rules, before, after) = (painter.rules, painter.week, painter.preview().week)
  index = before.index_of(cell)
  drawn = edits.drawn_stroke(rules, before, block, stroke.action)
  reach = growth_of(rules, stroke.action) + minimum_of(rules, before.slots[index])
  prove changes_only_near(before, drawn, block, 0)
  if rules.slivers is :refuse { return }

  if stroke.action is :paint(paint) {
    prove every grown: Week {
      if slivers.grows_or_undoes(rules, before, drawn, paint, grown)
          and slivers.erases_slivers(rules, grown, after) {
        is_near(before, block, index, reach)
      }
    } by {
      growing_stays_near(rules, before, block, paint, drawn, grown)
      erasing_stays_near(rules, before, block, growth_of(rules, stroke.action), grown, index)
    }
  } else {
    erasing_stays_near(rules, before, block, 0, drawn, index)
  }
}

// A copy only changes cells that are on a target day, or no further from one than the minimum
// length of the paint that they had.
pub proof fn copy_stays_near(painter: Painter, source: Day, targets: Block, cell: Cell) {
  require targets.first_slot == 0 and targets.last_slot == painter.week.slots_per_day() - 1
  require painter.week.has(cell)
  require painter.preview_copy(source, targets.days).week.get(cell) != painter.week.get(cell)
  claim is_near(
    painter.week,
    targets,
    painter.week.index_of(cell),
    minimum_of(painter.rules, painter.week.get(cell)),
  )

  drawn = edits.drawn_copy(painter.rules, painter.week, source, targets.days)
  erasing_stays_near(painter.rules, painter.week, targets, 0, drawn, painter.week.index_of(cell))
}

// The slot starts within this many minutes of the start of one in the block.
pub spec fn is_near(week: Week, block: Block, index: Int, minutes: Int) -> Bool {
  any covered in 0..week.slots.size {
    block.has(week.cell_at(covered)) and week.minutes_between(covered, index) <= minutes
  }
}

pub spec fn growth_of(rules: Rules, action: Action) -> Int {
  if rules.slivers is :grow and action is :paint(paint) { paint.min_minutes } else { 0 }
}

pub spec fn minimum_of(rules: Rules, slot: Text?) -> Int {
  claim result >= 0

  paint = rules.paints.first_where(paint => slot == paint.name) else return 0
  paint.min_minutes
}

spec fn changes_only_near(before: Week, after: Week, block: Block, minutes: Int) -> Bool {
  before.slot_minutes == after.slot_minutes and every index, slot in after.slots {
    slot == before.slots[index] or is_near(before, block, index, minutes)
  }
}

// A sliver of a stroke's own paint starts in its block, so it can't grow far from there.
proof fn growing_stays_near(
  rules: Rules,
  before: Week,
  block: Block,
  paint: Paint,
  drawn: Week,
  grown: Week,
) {
  require before.slot_minutes == rules.slot_minutes and runs.has_no_sliver(before, paint)
  require drawn == edits.drawn_stroke(rules, before, block, :paint(paint))
  require slivers.grows_or_undoes(rules, before, drawn, paint, grown)
  claim changes_only_near(before, grown, block, growth_of(rules, :paint(paint)))

  prove every run: runs.Run {
    if runs.is_sliver(drawn, run, paint) { block.has(before.cell_at(run.start)) }
  } by {
    runs.begins_no_sliver(before, run, paint)
  }
}

// There were no slivers before, so each one that's erased has a changed slot in it or beside it.
proof fn erasing_stays_near(
  rules: Rules,
  before: Week,
  block: Block,
  minutes: Int,
  edited: Week,
  index: Size,
) {
  require before.slot_minutes == rules.slot_minutes and rules.allow_lengths(before)
  require changes_only_near(before, edited, block, minutes) and index < before.slots.size
  claim if edited.slots[index] != before.slots[index] or slivers.is_erasable(rules, edited, index) {
    is_near(before, block, index, minutes + minimum_of(rules, before.slots[index]))
  }

  if edited.slots[index] != before.slots[index] { return }

  prove every paint in rules.paints {
    every run: runs.Run {
      if runs.is_sliver(edited, run, paint) and run.has(edited, index) {
        is_near(before, block, index, minutes + minimum_of(rules, before.slots[index]))
      }
    }
  } by {
    sliver_is_near(before, block, minutes, edited, paint, run, index)
  }
}

proof fn sliver_is_near(
  before: Week,
  block: Block,
  minutes: Int,
  edited: Week,
  paint: Paint,
  run: runs.Run,
  index: Size,
) {
  require runs.has_no_sliver(before, paint) and changes_only_near(before, edited, block, minutes)
  require runs.is_sliver(edited, run, paint)
    and index < edited.slots.size
    and run.has(edited, index)
  claim is_near(before, block, index, minutes + paint.min_minutes)

  runs.begins_no_sliver(before, run, paint)
  (earlier, later) = (edited.previous(run.start), edited.later(run.start, run.length))
  prove every changed in [run.start, earlier, later] {
    before.minutes_between(changed, index) <= paint.min_minutes
  }

  prove every changed in [run.start, earlier, later] {
    every covered in 0..before.slots.size {
      before.minutes_between(covered, index)
        <= before.minutes_between(covered, changed) + before.minutes_between(changed, index)
    }
  } by {
    no_shortcut(before, covered, changed, index)
  }
}

proof fn no_shortcut(week: Week, a: Int, b: Int, c: Int) {
  require 0 <= a < week.slots.size, 0 <= b < week.slots.size, 0 <= c < week.slots.size
  claim week.minutes_between(a, c) <= week.minutes_between(a, b) + week.minutes_between(b, c)
}
