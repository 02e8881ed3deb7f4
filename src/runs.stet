// Runs of paint. The week repeats, so a run goes on across the day start and from Sunday into
// Monday.

import ./minutes { minutes_per_day }
import ./weeks { Week }

// A run can't be longer than the week.
pub type RunMinutes = Int where 0 <= it <= 7 * minutes_per_day

// A kind of paint. With slots of 30 minutes, a minimum of 45 takes two slots.
pub data Paint { name: Text, min_minutes: RunMinutes = 0 }

// `length` slots from the index `start`, which may go around the week's end.
pub data Run { start: Size, length: Size }

pub fn Run.fits(self, week: Week) -> Bool {
  @start < week.slots.size and 1 <= @length <= week.slots.size
}

pub spec fn Run.has(self, week: Week, index: Int) -> Bool {
  week.steps_from(@start, index) < @length
}

// Lists the runs of this paint that are shorter than its minimum.
pub fn slivers(week: Week, paint: Paint) -> List<Run> {
  claim result.is_empty() == has_no_sliver(week, paint)
  claim every run in result { run.fits(week) }
  claim every run in result { starts_sliver(week, run.start, paint) }
  claim every run: Run { result.has(run) == is_sliver(week, run, paint) }

  var found = List<Run>()
  for start in 0..week.slots.size {
    invariant found.is_empty()
      == every earlier in 0..start { not starts_sliver(week, earlier, paint) }
    invariant every run: Run {
      found.has(run) == (run.start < start and is_sliver(week, run, paint))
    }

    if not week.holds(start, paint.name) or week.holds(week.previous(start), paint.name) {
      continue
    }

    length = length_from(week, start, paint.name)
    if length * week.slot_minutes < paint.min_minutes { found.push(Run { start, length }) }
  }

  found
}

fn length_from(week: Week, start: Size, paint: Str) -> Size {
  require start < week.slots.size
  claim result <= week.slots.size
  claim every steps in 0..result { week.holds(week.later(start, steps), paint) }
  claim every index in 0..week.slots.size {
    if week.steps_from(start, index) < result { week.holds(index, paint) }
  }

  claim result == week.slots.size or not week.holds(week.later(start, result), paint)

  for steps in 0..week.slots.size {
    if not week.holds(week.later(start, steps), paint) { return steps }
  }

  week.slots.size
}

// The paint begins at this slot, and some slot within its minimum length from there lacks it.
pub spec fn starts_sliver(week: Week, start: Int, paint: Paint) -> Bool {
  require 0 <= start < week.slots.size

  size = week.slots.size
  week.slots[start] == paint.name
    and week.slots[(start + size - 1) % size] != paint.name
    and any steps in 0..size {
      steps * week.slot_minutes < paint.min_minutes
        and week.slots[(start + steps) % size] != paint.name
    }
}

pub spec fn has_no_sliver(week: Week, paint: Paint) -> Bool {
  every start in 0..week.slots.size { not starts_sliver(week, start, paint) }
}

// The run is a whole one of this paint, and lasts less than its minimum.
pub spec fn is_sliver(week: Week, run: Run, paint: Paint) -> Bool {
  run.fits(week)
    and run.length * week.slot_minutes < paint.min_minutes
    and week.slots[week.previous(run.start)] != paint.name
    and week.slots[week.later(run.start, run.length)] != paint.name
    and every index, slot in week.slots {
      if run.has(week, index) { slot == paint.name }
    }
}

pub spec fn is_in_sliver(week: Week, index: Int, paint: Paint) -> Bool {
  any run: Run { is_sliver(week, run, paint) and run.has(week, index) }
}

// Each of the run's slots has this paint, and together they last its minimum.
pub spec fn is_long_enough(week: Week, run: Run, paint: Paint) -> Bool {
  run.fits(week)
    and run.length * week.slot_minutes >= paint.min_minutes
    and every index, slot in week.slots {
      if run.has(week, index) { slot == paint.name }
    }
}

// In a week with no sliver, paint that begins at a short run's start goes on past its end.
pub proof fn begins_no_sliver(week: Week, run: Run, paint: Paint) {
  require has_no_sliver(week, paint)
  require run.fits(week) and run.length * week.slot_minutes < paint.min_minutes
  claim week.slots[run.start] != paint.name
    or week.slots[week.previous(run.start)] == paint.name
    or week.slots[week.later(run.start, run.length)] == paint.name
}
