// Works out what an edit would do to a week, without keeping it. A stroke, a copy or a fill is
// first drawn just as it was asked for, and then settled, which deals with its slivers.

import ./limits { Rules, Violation }
import ./runs { Paint }
import ./slivers
import ./weeks { Cell, Day, Week }

// Erasing empties a cell, whatever paint it has.
pub type Action = paint(Paint) | erase

// A rectangle of the grid, including both its first and its last slot.
pub data Block { days: List<Day>, first_slot: Size, last_slot: Size }

pub data Preview {
  // The week after the edit, even if that will be refused.
  week: Week,
  // The cells that aren't as they were drawn, because a sliver grew or was dropped.
  adjusted: List<Cell>,
  // Why the edit will be refused, if it will.
  violation: Violation?,
}
  // This isn't a claim, so that an importer's `must not panic` can rely on it without our proofs.
  where every cell in adjusted { week.has(cell) }

pub fn Action.paint_name(self) -> Text? {
  claim if self is :paint(paint) { result == paint.name } else { result is none }

  match self {
    :paint(paint) => paint.name
    :erase => none
  }
}

pub fn Block.has(self, cell: Cell) -> Bool {
  @days.has(cell.day) and @first_slot <= cell.slot <= @last_slot
}

pub fn block_between(rules: Rules, a: Cell, b: Cell) -> Block {
  claim every cell: Cell {
    result.has(cell)
      == (is_between(cell.slot, a.slot, b.slot)
        and is_between(rules.column_of(cell.day), rules.column_of(a.day), rules.column_of(b.day)))
  }

  (one, other) = (rules.column_of(a.day), rules.column_of(b.day))
  Block {
    days: rules.columns()[min(one, other)..max(one, other) + 1],
    first_slot: min(a.slot, b.slot),
    last_slot: max(a.slot, b.slot),
  }
}

pub spec fn is_between(n: Int, a: Int, b: Int) -> Bool { a <= n <= b or b <= n <= a }

pub fn stroke(rules: Rules, week: Week, block: Block, action: Action) -> Preview {
  require week.slot_minutes == rules.slot_minutes
  proved require if action is :paint(paint) { rules.paints.has(paint) }
  claim result.week.grid() == week.grid()
  claim rules.keep_blocked(week, result.week)
  claim rules.is_verdict_on(result.week, result.violation)
  claim is_faithful(rules, drawn_stroke(rules, week, block, action), result)
  claim settles_stroke(rules, week, drawn_stroke(rules, week, block, action), action, result.week)

  drawn = drawn_stroke(rules, week, block, action)
  var settled = drawn
  if rules.slivers is not :refuse {
    if action is :paint(paint) { slivers.grow_or_undo(rules, edit settled, week, paint) }
    slivers.erase(rules, edit settled)
  }

  preview_of(rules, drawn, settled)
}

pub fn copy_day(rules: Rules, week: Week, source: Day, targets: [Day]) -> Preview {
  require week.slot_minutes == rules.slot_minutes
  claim result.week.grid() == week.grid()
  claim rules.keep_blocked(week, result.week)
  claim rules.is_verdict_on(result.week, result.violation)
  claim is_faithful(rules, drawn_copy(rules, week, source, targets), result)
  claim settles_copy(rules, drawn_copy(rules, week, source, targets), source, result.week)
  claim result.week.day(source) == week.day(source)

  drawn = drawn_copy(rules, week, source, targets)
  var settled = drawn
  if rules.slivers is not :refuse {
    slivers.erase(rules, edit settled)

    // The copy may have cut a run that leaves the source at the day start. Erasing what's left
    // would spoil the very day that was wanted, so it's put back, and the copy is then refused.
    settled.set_day(source, week.day(source))
    prove every index in 0..week.slots.size {
      if week.cell_at(index).day == source {
        settled.slots[index] == week.slots[index] and drawn.slots[index] == week.slots[index]
      }
    }
  }

  preview_of(rules, drawn, settled)
}

pub fn fill(rules: Rules, week: Week, paint: Paint) -> Preview {
  require week.slot_minutes == rules.slot_minutes
  claim result.week.grid() == week.grid()
  claim rules.keep_blocked(week, result.week)
  claim rules.is_verdict_on(result.week, result.violation)
  claim is_faithful(rules, drawn_fill(rules, week, paint), result)
  claim settles_fill(rules, drawn_fill(rules, week, paint), result.week)

  drawn = drawn_fill(rules, week, paint)
  var settled = drawn

  // A sliver never grows here, since each slot beside it is blocked or was already painted.
  if rules.slivers is not :refuse { slivers.erase(rules, edit settled) }
  preview_of(rules, drawn, settled)
}

fn preview_of(rules: Rules, drawn: Week, take settled: Week) -> Preview {
  require drawn.slot_minutes == settled.slot_minutes
  claim result.week == old settled
  claim rules.is_verdict_on(result.week, result.violation)
  claim lists_differences(result.adjusted, drawn, result.week)

  var adjusted = List<Cell>()
  for index, slot in settled.slots {
    if slot != drawn.slots[index] { adjusted.push(settled.cell_at(index)) }
  }

  Preview { adjusted, violation: rules.violation(settled), week: settled }
}

// The cells are just those in which the two weeks differ, in order from Monday's first.
spec fn lists_differences(cells: [Cell], a: Week, b: Week) -> Bool {
  a.slot_minutes == b.slot_minutes
    and (every cell in cells { b.has(cell) })
    and (every at in 1..cells.size { b.index_of(cells[at - 1]) < b.index_of(cells[at]) })
    and every index in 0..a.slots.size {
      cells.has(a.cell_at(index)) == (a.slots[index] != b.slots[index])
    }
}

// A drawing with no sliver is taken as it is, even if it's over the daily limit, and any cell that
// differs from the drawing is reported.
pub spec fn is_faithful(rules: Rules, drawn: Week, preview: Preview) -> Bool {
  lists_differences(preview.adjusted, drawn, preview.week)
    and (if rules.allow_lengths(drawn) or rules.slivers is :refuse { preview.week == drawn })
}

// The slivers of a stroke's own paint grow or give way, and then any that are left are erased.
// Nothing else is adjusted.
pub spec fn settles_stroke(
  rules: Rules,
  before: Week,
  drawn: Week,
  action: Action,
  settled: Week,
) -> Bool {
  if rules.slivers is :refuse { return settled == drawn }

  :paint(paint) = action else return slivers.erases_slivers(rules, drawn, settled)
  any grown: Week {
    slivers.grows_or_undoes(rules, before, drawn, paint, grown)
      and slivers.settles_each_sliver(rules, before, drawn, paint, grown)
      and slivers.erases_slivers(rules, grown, settled)
  }
}

// A copy's slivers are erased, apart from any on its source day, and nothing else is adjusted.
pub spec fn settles_copy(rules: Rules, drawn: Week, source: Day, settled: Week) -> Bool {
  drawn.slot_minutes == rules.slot_minutes
    and settled.slot_minutes == rules.slot_minutes
    and every index, slot in settled.slots {
      is_erased = rules.slivers is not :refuse
        and drawn.cell_at(index).day != source
        and slivers.is_erasable(rules, drawn, index)
      slot == if is_erased { none } else { drawn.slots[index] }
    }
}

// A fill's slivers are erased, and nothing else is adjusted.
pub spec fn settles_fill(rules: Rules, drawn: Week, settled: Week) -> Bool {
  if rules.slivers is :refuse {
    settled == drawn
  } else {
    slivers.erases_slivers(rules, drawn, settled)
  }
}

// Returns the week with the action applied to each cell of the block that isn't blocked.
pub fn drawn_stroke(rules: Rules, week: Week, block: Block, action: Action) -> Week {
  require week.slot_minutes == rules.slot_minutes
  claim result.grid() == week.grid()
  claim every index, slot in result.slots {
    cell = week.cell_at(index)
    slot
      == if block.has(cell) and not rules.is_blocked(cell) {
        action.paint_name()
      } else {
        week.slots[index]
      }
  }

  var drawn = week
  for index in 0..week.slots.size {
    cell = week.cell_at(index)
    if block.has(cell) and not rules.is_blocked(cell) { drawn.slots[index] = action.paint_name() }
  }

  drawn
}

// Returns the week with the source's slots on each target day, apart from the blocked ones.
pub fn drawn_copy(rules: Rules, week: Week, source: Day, targets: [Day]) -> Week {
  require week.slot_minutes == rules.slot_minutes
  claim result.grid() == week.grid()
  claim every index, slot in result.slots {
    cell = week.cell_at(index)
    slot
      == if targets.has(cell.day) and not rules.is_blocked(cell) {
        week.day(source)[cell.slot]
      } else {
        week.slots[index]
      }
  }

  var drawn = week
  for index in 0..week.slots.size {
    cell = week.cell_at(index)
    if targets.has(cell.day) and not rules.is_blocked(cell) {
      drawn.slots[index] = week.day(source)[cell.slot]
    }
  }

  drawn
}

// Returns the week with the paint in each empty slot that isn't blocked.
pub fn drawn_fill(rules: Rules, week: Week, paint: Paint) -> Week {
  require week.slot_minutes == rules.slot_minutes
  claim result.grid() == week.grid()
  claim every index, slot in result.slots {
    slot
      == if week.slots[index] is none and not rules.is_blocked(week.cell_at(index)) {
        some(paint.name)
      } else {
        week.slots[index]
      }
  }

  var drawn = week
  for index, slot in week.slots {
    if slot is none and not rules.is_blocked(week.cell_at(index)) {
      drawn.slots[index] = paint.name
    }
  }

  drawn
}
