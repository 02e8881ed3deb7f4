// Compares the package with a plain model, through its public interface. The model's week is 28
// letters, four for each day from Monday, with a dot for an empty slot.

import random

const slots = 28

type DayNumber = Int where 0 <= it < 7
type Index = Int where 0 <= it < slots
type Letter = a | b
type Minimum = Int where 0 <= it <= 6
type Limit = Int where 0 <= it <= 4
type FewIndexes = List<Index> where it.size <= 5

data Setup {
  minimums: [Minimum; 2],
  limit: Limit?,
  slivers: Slivers,
  first_day: DayNumber,
  blocked: FewIndexes,
}

type Step =
  | stroke(Letter, first: Index, detour: Index, last: Index)
  | click(Letter, Index)
  | copy_day(DayNumber, List<DayNumber>)
  // Opens the same week with other slots blocked, which is how paint gets into them.
  | reopen(FewIndexes)

fn around(index: Int) -> Int { index.floor_mod(slots) }

// Lists the indexes of the run that has this one, from its start.
fn run_through(week: [u8], index: Int) -> List<Int> {
  var run: List<Int> = [index]
  while run.size < slots and week[around(run[0] - 1)] == week[index] {
    run.insert(0, around(run[0] - 1))
  }

  while run.size < slots and week[around(run[0] + run.size)] == week[index] {
    run.push(around(run[0] + run.size))
  }

  run
}

fn Setup.is_sliver(self, week: [u8], index: Int) -> Bool {
  week[index] != '.' and run_through(week, index).size < @minimums[week[index] - 'a']
}

fn Setup.allows(self, week: [u8]) -> Bool {
  var changes = [0; 7]
  for index in 0..slots {
    if @is_sliver(week, index) { return false }
    if week[index] != week[around(index - 1)] { changes[index / 4] += 1 }
  }

  limit = @limit else return true
  changes.all(count => count <= limit)
}

fn Setup.without_slivers(self, week: [u8]) -> List<u8> {
  List.filled_by(slots, index => {
    if @slivers is not :refuse and @is_sliver(week, index) and not @blocked.has(index) {
      u8('.')
    } else {
      week[index]
    }
  })
}

// Returns none if the sliver at this index has no room to grow.
fn Setup.grown(self, week: [u8], index: Int) -> List<u8>? {
  var result = copy week
  while @is_sliver(result, index) {
    run = run_through(result, index)
    sides = [around(run[0] + run.size), around(run[0] - 1)].filter(side => not @blocked.has(side))
    side = try (sides.first_where(side => result[side] == '.') else sides.first())
    result[side] = week[index]
  }

  result
}

// Returns the week as it was drawn, and as it is once the slivers are dealt with.
fn Setup.stroke(self, week: [u8], letter: u8, first: Int, last: Int) -> (List<u8>, List<u8>) {
  ink: u8 = if week[first] == letter { '.' } else { letter }
  var drawn = copy week
  for index in 0..slots {
    columns = [first, index, last].map(each_one => (each_one / 4 - @first_day).floor_mod(7))
    is_covered = is_in_order(columns) and is_in_order([first % 4, index % 4, last % 4])
    if is_covered and not @blocked.has(index) { drawn[index] = ink }
  }

  var settled = copy drawn
  for index in 0..slots {
    starts_run = drawn[index] == ink and drawn[around(index - 1)] != ink
    if @slivers is :refuse or not starts_run or not @is_sliver(settled, index) { continue }

    if @slivers is :grow and @grown(settled, index) is some(grown) {
      settled = grown
    } else {
      for undone in run_through(settled, index) { settled[undone] = week[undone] }
    }
  }

  (drawn, @without_slivers(settled))
}

fn is_in_order(numbers: [Int]) -> Bool { numbers.is_sorted() or numbers.reversed().is_sorted() }

fn Setup.copy_day(self, week: [u8], source: Int, targets: [DayNumber]) -> (List<u8>, List<u8>) {
  drawn = List.filled_by(slots, index => {
    if targets.has(index / 4) and not @blocked.has(index) {
      week[source * 4 + index % 4]
    } else {
      week[index]
    }
  })

  erased = @without_slivers(drawn)
  (
    drawn,
    List.filled_by(slots, index => if index / 4 == source { week[index] } else { erased[index] }),
  )
}

fn Setup.rules(self) -> Rules {
  Rules {
    slot_minutes: 360,
    paints: Letter.all.map(letter => Paint {
      name: letter.name,
      min_minutes: @minimums[Int(letter)] * 360,
    }),
    blocked: @blocked.map(index => {
      BlockedTime { days: [cell(index).day], start: index % 4 * 360, end: index % 4 * 360 + 360 }
    }),
    max_daily_changes: @limit,
    slivers: @slivers,
    first_day: Day.all[@first_day],
  }
}

fn cell(index: Int) -> Cell { Cell { day: Day.all[index / 4], slot: index % 4 } }

fn letters(week: Week) -> List<u8> {
  List.filled_by(slots, index => (week.get(cell(index)) else ".").bytes[0])
}

fn check_steps(start: Setup, steps: [Step]) {
  var setup = start, painter = Painter.new(start.rules())
  for step in steps {
    before = letters(painter.week)
    (preview, (drawn, settled)) = match step {
      :stroke(letter, first, detour, last) => (
        drag_and_release(edit painter, letter, first, [detour, last]),
        setup.stroke(before, letter.name[0], first, last),
      )
      :click(letter, index) => (
        drag_and_release(edit painter, letter, index, []),
        setup.stroke(before, letter.name[0], index, index),
      )
      :copy_day(source, targets) => (
        copy_days(edit painter, Day.all[source], targets.map(target => Day.all[target])),
        setup.copy_day(before, source, targets),
      )
      :reopen(blocked) => {
        setup.blocked = blocked
        painter = Painter.open(setup.rules(), painter.summary())
        expect letters(painter.week) == before
        continue
      }
    }

    expect letters(preview.week) == settled
    expect (preview.violation is none) == setup.allows(settled)
    expect preview.adjusted
      == List
        .filled_by(slots, index => index)
        .filter(index => drawn[index] != settled[index])
        .map(index => cell(index))
    expect letters(painter.week) == if setup.allows(settled) { settled } else { before }

    // Unless it's told to refuse them, only blocked paint makes a stroke fail over a sliver.
    if preview.violation is some(:too_short(_, _, _)) and step is not :copy_day(_, _) {
      expect setup.slivers is :refuse or setup.blocked.any(index => before[index] != '.')
    }
  }
}

fn drag_and_release(edit painter: Painter, letter: Letter, first: Int, path: [Int]) -> Preview {
  painter.choose(letter.name)
  painter.press(cell(first))
  for index in path {
    _ = painter.preview()
    painter.drag(cell(index))
  }

  preview = painter.preview()
  _ = painter.release() catch violation { expect preview.violation == violation }
  preview
}

fn copy_days(edit painter: Painter, source: Day, targets: [Day]) -> Preview {
  preview = painter.preview_copy(source, targets)
  _ = painter.copy_day(source, targets) catch violation { expect preview.violation == violation }
  preview
}

test "a painter agrees with the model" (setup: Setup, steps: List<Step>) {
  check_steps(setup, steps)
}

// Generated steps favor small numbers, so these sessions spread evenly over a crowded week.
test "a painter agrees with the model through long sessions" {
  var rng = random.new(each(0..20))
  setup = Setup {
    minimums: [rng.below(7), rng.below(4)],
    limit: each(none, some(3)),
    slivers: each(Slivers.all),
    first_day: rng.below(7),
    blocked: [],
  }

  steps = List<Step>.filled_by(60, _ => {
    letter = Letter.all[rng.below(2)]
    match rng.below(10) {
      0 => :reopen(List.filled_by(rng.below(6), _ => rng.below(slots)))
      1 | 2 => :copy_day(rng.below(7), [rng.below(7), rng.below(7)])
      3 | 4 | 5 => :click(letter, rng.below(slots))
      else => :stroke(letter, rng.below(slots), rng.below(slots), rng.below(slots))
    }
  })

  check_steps(setup, steps)
}
