// When a stroke's own sliver has to grow, and when it has to give way. This file is only here for
// its proofs.

part of slivers

// With `:grow`, each sliver of this paint that has room has grown to the minimum. Any other has
// given way to what was there before.
pub spec fn settles_each_sliver(
  rules: Rules,
  before: Week,
  drawn: Week,
  paint: Paint,
  after: Week,
) -> Bool {
  drawn.slot_minutes == rules.slot_minutes
    and before.slot_minutes == rules.slot_minutes
    and after.slot_minutes == rules.slot_minutes
    and every index in 0..drawn.slots.size {
      if runs.is_in_sliver(drawn, index, paint) {
        is_settled(rules, before, drawn, paint, after, index)
      }
    }
}

spec fn is_settled(
  rules: Rules,
  before: Week,
  drawn: Week,
  paint: Paint,
  after: Week,
  index: Int,
) -> Bool {
  require drawn.slot_minutes == rules.slot_minutes
    and before.slot_minutes == rules.slot_minutes
    and after.slot_minutes == rules.slot_minutes
  require 0 <= index < drawn.slots.size

  if rules.slivers is :grow and has_room(rules, drawn, index, paint) {
    any run: Run {
      runs.is_long_enough(after, run, paint) and run.has(after, index)
    }
  } else {
    after.slots[index] == before.slots[index] or rules.is_blocked(drawn.cell_at(index))
  }
}

// Some run through this slot could be given the paint, and would last its minimum.
spec fn has_room(rules: Rules, week: Week, index: Int, paint: Paint) -> Bool {
  any run: Run {
    can_paint(rules, week, run, paint)
      and run.length * week.slot_minutes >= paint.min_minutes
      and run.has(week, index)
  }
}

// Each of the run's slots has the paint already, or isn't blocked.
spec fn can_paint(rules: Rules, week: Week, run: Run, paint: Paint) -> Bool {
  week.slot_minutes == rules.slot_minutes and run.fits(week) and every index, slot in week.slots {
    if run.has(week, index) {
      slot == paint.name or not rules.is_blocked(week.cell_at(index))
    }
  }
}

// Blocked slots don't change, so dealing with one sliver doesn't change the room for another.
proof fn room_is_as_drawn(rules: Rules, drawn: Week, week: Week, paint: Paint) {
  require rules.keep_blocked(drawn, week)
  claim every run: Run {
    can_paint(rules, week, run, paint) == can_paint(rules, drawn, run, paint)
  }

  claim every index in 0..week.slots.size {
    has_room(rules, week, index, paint) == has_room(rules, drawn, index, paint)
  }
}

// Any longer run that overlaps this one would have to take a slot beside it.
proof fn hemmed_in(rules: Rules, week: Week, run: Run, paint: Paint) {
  require week.slot_minutes == rules.slot_minutes and run.fits(week)
  require run.length * week.slot_minutes < paint.min_minutes
  require room_at(rules, week, week.previous(run.start), paint) is :blocked
  require room_at(rules, week, week.later(run.start, run.length), paint) is :blocked
  claim every index in 0..week.slots.size {
    if run.has(week, index) { not has_room(rules, week, index, paint) }
  }

  prove every index in 0..week.slots.size {
    every longer: Run {
      if longer.fits(week)
          and longer.length > run.length
          and run.has(week, index)
          and longer.has(week, index) {
        longer.has(week, week.previous(run.start))
          or longer.has(week, week.later(run.start, run.length))
      }
    }
  }
}

// Growing only adds paint, and only where there's room, so it spoils no earlier sliver.
proof fn growing_settles(
  rules: Rules,
  before: Week,
  drawn: Week,
  paint: Paint,
  so_far: Week,
  run: Run,
  after: Week,
) {
  require rules.slivers is :grow and before.slot_minutes == rules.slot_minutes
  require rules.keep_blocked(drawn, so_far) and after.slot_minutes == rules.slot_minutes
  require can_paint(rules, drawn, run, paint)
    and run.length * drawn.slot_minutes >= paint.min_minutes
  require every index, slot in after.slots {
    slot == if run.has(after, index) { some(paint.name) } else { so_far.slots[index] }
  }

  claim every index in 0..after.slots.size {
    if run.has(after, index) or is_settled(rules, before, drawn, paint, so_far, index) {
      is_settled(rules, before, drawn, paint, after, index)
    }
  }

  // A run that had already grown is still long enough.
  prove every other: Run {
    if runs.is_long_enough(so_far, other, paint) { runs.is_long_enough(after, other, paint) }
  }
}

// A sliver with no room isn't part of a run that has grown, so undoing it spoils none.
proof fn undoing_settles(
  rules: Rules,
  before: Week,
  drawn: Week,
  paint: Paint,
  so_far: Week,
  sliver: Run,
  after: Week,
) {
  require before.slot_minutes == rules.slot_minutes
  require rules.keep_blocked(drawn, so_far) and after.slot_minutes == rules.slot_minutes
  require every index in 0..after.slots.size {
    if rules.slivers is :grow and sliver.has(after, index) {
      not has_room(rules, drawn, index, paint)
    }
  }

  require every index, slot in after.slots {
    slot
      == if sliver.has(after, index) and not rules.is_blocked(after.cell_at(index)) {
        before.slots[index]
      } else {
        so_far.slots[index]
      }
  }

  claim every index in 0..after.slots.size {
    if sliver.has(after, index) or is_settled(rules, before, drawn, paint, so_far, index) {
      is_settled(rules, before, drawn, paint, after, index)
    }
  }

  prove every other: Run {
    if rules.slivers is :grow and runs.is_long_enough(so_far, other, paint) {
      runs.is_long_enough(after, other, paint)
    }
  }
}
