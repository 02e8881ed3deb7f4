// Deals with the runs that an edit leaves too short.

part laws/growth

import ./limits { Rules }
import ./runs { Paint, Run }
import ./weeks { Week }

// Grows each sliver of the paint that a stroke has just laid, if the rules say to and there's room.
// Otherwise the sliver gives way to what was there before, so that it leaves no hole.
pub fn grow_or_undo(rules: Rules, edit week: Week, before: Week, paint: Paint) {
  require week.slot_minutes == rules.slot_minutes and before.slot_minutes == rules.slot_minutes
  claim week.grid() == (old week).grid()
  claim rules.keep_blocked(old week, week)
  claim if runs.has_no_sliver(old week, paint) { week == old week }
  claim grows_or_undoes(rules, before, old week, paint, week)
  claim settles_each_sliver(rules, before, old week, paint, week)

  found = runs.slivers(week, paint)
  for at, sliver in found {
    // Blocked slots stay as they were drawn, so each sliver has the room that it had at the start.
    invariant rules.keep_blocked(old week, week)
    invariant grows_or_undoes(rules, before, old week, paint, week)
    invariant every done in found[..at] {
      every index in 0..week.slots.size {
        if done.has(week, index) { is_settled(rules, before, old week, paint, week, index) }
      }
    }

    spec so_far = week
    proof room_is_as_drawn(rules, old week, week, paint)
    prove can_paint(rules, old week, sliver, paint)
    if rules.slivers is :grow and grown(rules, week, sliver, paint) is some(run) {
      // The run still has the sliver's start, and is no longer than it has to be.
      prove every index in 0..week.slots.size {
        if run.has(week, index) {
          week.minutes_between(sliver.start, index) < paint.min_minutes
        }
      }

      overwrite(rules, edit week, run, _ => paint.name)
      proof growing_settles(rules, before, old week, paint, so_far, run, week)
    } else {
      overwrite(rules, edit week, sliver, index => before.slots[index])
      proof undoing_settles(rules, before, old week, paint, so_far, sliver, week)
    }
  }
}

// A slot only differs from the drawing if it's in a sliver of this paint and is as it was before,
// or else if such a sliver has grown into it.
pub spec fn grows_or_undoes(
  rules: Rules,
  before: Week,
  drawn: Week,
  paint: Paint,
  after: Week,
) -> Bool {
  before.slot_minutes == drawn.slot_minutes
    and after.slot_minutes == drawn.slot_minutes
    and every index, slot in after.slots {
      slot == drawn.slots[index]
        or (slot == before.slots[index] and runs.is_in_sliver(drawn, index, paint))
        or (slot == paint.name and rules.slivers is :grow and is_in_reach(drawn, index, paint))
    }
}

// The slot is less than the paint's minimum length from the start of one of its slivers.
pub spec fn is_in_reach(week: Week, index: Int, paint: Paint) -> Bool {
  any run: Run {
    runs.is_sliver(week, run, paint) and week.minutes_between(run.start, index) < paint.min_minutes
  }
}

// Empties the slivers of every paint, apart from their blocked slots.
pub fn erase(rules: Rules, edit week: Week) {
  require week.slot_minutes == rules.slot_minutes
  claim week.grid() == (old week).grid()
  claim rules.keep_blocked(old week, week)
  claim if rules.allow_lengths(old week) { week == old week }
  claim erases_slivers(rules, old week, week)

  found = rules.paints.flat_map(paint => runs.slivers(week, paint))
  prove every run in found {
    any paint in rules.paints { runs.is_sliver(week, run, paint) }
  }

  prove every paint in rules.paints {
    every run: Run {
      if runs.is_sliver(week, run, paint) { found.has(run) }
    }
  }

  prove every index in 0..week.slots.size {
    (any run in found { run.has(week, index) })
      == any paint in rules.paints { runs.is_in_sliver(week, index, paint) }
  }

  for at, sliver in found {
    // Without this, `stet add` warns of an unproved guard in the call below.
    invariant every run in found { run.fits(week) }
    invariant rules.keep_blocked(old week, week)
    invariant every index, slot in week.slots {
      slot
        == if not rules.is_blocked(week.cell_at(index))
            and any run in found[..at] { run.has(week, index) } {
              none
            } else {
              (old week).slots[index]
            }
    }

    overwrite(rules, edit week, sliver, _ => none)
  }
}

pub spec fn erases_slivers(rules: Rules, before: Week, after: Week) -> Bool {
  before.slot_minutes == rules.slot_minutes
    and after.slot_minutes == rules.slot_minutes
    and every index, slot in after.slots {
      slot == if is_erasable(rules, before, index) { none } else { before.slots[index] }
    }
}

// The slot is in a run that's too short, and it isn't blocked.
pub spec fn is_erasable(rules: Rules, week: Week, index: Int) -> Bool {
  require week.slot_minutes == rules.slot_minutes and 0 <= index < week.slots.size

  not rules.is_blocked(week.cell_at(index))
    and any paint in rules.paints { runs.is_in_sliver(week, index, paint) }
}

// Extends the run a slot at a time until it's long enough, on the side where that does less harm,
// or else later. Returns none if blocked slots hem it in.
fn grown(rules: Rules, week: Week, sliver: Run, paint: Paint) -> Run? {
  require week.slot_minutes == rules.slot_minutes and sliver.fits(week)
  proved require sliver.length * week.slot_minutes < paint.min_minutes
  claim if result is some(run) { run.fits(week) and run.has(week, sliver.start) }
  claim if result is some(run) and can_paint(rules, week, sliver, paint) {
    can_paint(rules, week, run, paint)
  }

  claim every index in 0..week.slots.size {
    if sliver.has(week, index) {
      if result is some(run) {
        run.has(week, index)
      } else {
        not has_room(rules, week, index, paint)
      }
    }
  }

  // It's long enough, and wouldn't be with one slot fewer.
  claim if result is some(run) {
    (run.length - 1) * week.slot_minutes < paint.min_minutes <= run.length * week.slot_minutes
  }

  var run = sliver
  while run.length * week.slot_minutes < paint.min_minutes {
    invariant if can_paint(rules, week, sliver, paint) { can_paint(rules, week, run, paint) }
    invariant every index in 0..week.slots.size {
      if sliver.has(week, index) { run.has(week, index) }
    }

    decreases paint.min_minutes - run.length * week.slot_minutes

    previous = week.previous(run.start)
    earlier = room_at(rules, week, previous, paint)
    later = room_at(rules, week, week.later(run.start, run.length), paint)
    if earlier is :blocked and later is :blocked {
      proof hemmed_in(rules, week, run, paint)
      return none
    }

    if Int(earlier) < Int(later) { run.start = previous }
    run.length += 1
  }

  run
}

// What a growing run finds beside it, from best to worst.
type Room = same_paint | empty | other_paint | blocked

fn room_at(rules: Rules, week: Week, index: Size, paint: Paint) -> Room {
  require week.slot_minutes == rules.slot_minutes and index < week.slots.size

  if week.holds(index, paint.name) { return :same_paint }
  if rules.is_blocked(week.cell_at(index)) { return :blocked }
  if week.slots[index] is none { :empty } else { :other_paint }
}

// This is inline so that a guard in `paint_at` can be proved from the index that it's given.
inline fn overwrite(rules: Rules, edit week: Week, run: Run, paint_at: fn(Size) -> Text?) {
  require week.slot_minutes == rules.slot_minutes and run.fits(week)
  claim week.grid() == (old week).grid()
  claim every index, slot in week.slots {
    slot
      == if run.has(week, index) and not rules.is_blocked(week.cell_at(index)) {
        paint_at(index)
      } else {
        (old week).slots[index]
      }
  }

  for steps in 0..run.length {
    invariant every index, slot in week.slots {
      slot
        == if week.steps_from(run.start, index) < steps
            and not rules.is_blocked(week.cell_at(index)) {
              paint_at(index)
            } else {
              (old week).slots[index]
            }
    }

    index = week.later(run.start, steps)
    if not rules.is_blocked(week.cell_at(index)) { week.slots[index] = paint_at(index) }
  }
}
