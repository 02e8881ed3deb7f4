// Laws about what a fill leaves alone. This file is only here for its proofs.

part of painters

// Painted time stays as it is. Empty time gets the chosen paint, unless it's blocked or adjusted.
pub proof fn fills_only_empty_time(painter: Painter, cell: Cell) {
  require painter.week.has(cell)
  claim if painter.week.get(cell) is not none or painter.rules.is_blocked(cell) {
    painter.preview_fill().week.get(cell) == painter.week.get(cell)
      and not painter.preview_fill().adjusted.has(cell)
  } else if painter.preview_fill().adjusted.has(cell) {
    painter.preview_fill().week.get(cell) is none
  } else {
    painter.preview_fill().week.get(cell) == painter.brush.name
  }

  prove painter.week.cell_at(painter.week.index_of(cell)) == cell

  fill_keeps_paint(painter)
}

// A second fill with the same paint changes nothing, whether the first was kept or refused.
pub fn filling_again_changes_nothing(start: Painter) -> ProofOnly<Bool> {
  claim result

  var painter = start
  _ = painter.fill() catch _ {}
  spec once = painter

  // The second fill draws just what the first one did, so it meets the same slivers.
  proof fill_keeps_paint(start)
  prove edits.drawn_fill(start.rules, once.week, start.brush)
    == edits.drawn_fill(start.rules, start.week, start.brush)

  _ = painter.fill() catch _ {}
  proof_only(identical(painter, once))
}

// If no time is empty, apart from blocked time, a fill succeeds and changes nothing.
pub proof fn full_week_stays(painter: Painter) {
  require every index, slot in painter.week.slots {
    slot is not none or painter.rules.is_blocked(painter.week.cell_at(index))
  }

  claim painter.preview_fill().week == painter.week
  claim painter.preview_fill().violation is none and painter.preview_fill().adjusted.is_empty()

  prove edits.drawn_fill(painter.rules, painter.week, painter.brush) == painter.week

  if painter.preview_fill().adjusted.first() is some(cell) {
    prove painter.week.cell_at(painter.week.index_of(cell)) == cell
  }
}

// A fill only lengthens the runs that were there, so none of them is erased as a sliver.
proof fn fill_keeps_paint(painter: Painter) {
  claim every index, slot in painter.week.slots {
    slot is none or painter.preview_fill().week.slots[index] == slot
  }

  drawn = edits.drawn_fill(painter.rules, painter.week, painter.brush)
  prove every index, slot in painter.week.slots {
    every paint in painter.rules.paints {
      every run: runs.Run {
        if runs.is_sliver(drawn, run, paint) and run.has(drawn, index) { slot != paint.name }
      }
    }
  } by {
    sliver_is_all_new(painter.week, drawn, paint, run, index)
  }
}

// If paint has only been added to a week with no sliver, then no slot of a sliver had it before.
proof fn sliver_is_all_new(before: Week, drawn: Week, paint: Paint, run: runs.Run, index: Size) {
  require before.slot_minutes == drawn.slot_minutes and runs.has_no_sliver(before, paint)
  require every at, slot in before.slots { slot is none or drawn.slots[at] == slot }
  require runs.is_sliver(drawn, run, paint) and index < drawn.slots.size and run.has(drawn, index)
  decreases drawn.steps_from(run.start, index)
  claim before.slots[index] != paint.name

  if index != run.start {
    sliver_is_all_new(before, drawn, paint, run, drawn.previous(index))
  }

  rest = runs.Run { start: index, length: run.length - drawn.steps_from(run.start, index) }
  runs.begins_no_sliver(before, rest, paint)
}
