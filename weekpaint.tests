// Compares the package with a plain model, through its public interface. The model's week is a
// letter for each slot from Monday's first, with a dot for an empty slot.

import random

type DayNumber = Int where 0 <= it < 7
type SlotsPerDay = Int where 1 <= it <= 48 and 1440 % it == 0
type Letter = a | b | c | d
type Limit = Int where 0 <= it <= 6

// These are taken around the week or the day, so that they suit any slot size.
type Index = Int where 0 <= it < 7 * 48
type SlotCount = Int where 0 <= it <= 48

// A number of minutes. Mistakes in rounding show at the edges of slots, so most are near one.
data Length { slots: SlotCount, offset: Offset }
type Offset = exact | minute_less | minute_more | half_more

data Blockage { days: List<DayNumber>, start: Length, length: Length }
type Blockages = List<Blockage> where it.size <= 5

// There's a paint for each minimum, named from "a" on.
type Minimums = List<Length> where 1 <= it.size <= 4

data Setup {
  slots_per_day: SlotsPerDay,
  minimums: Minimums,
  limit: Limit?,
  slivers: Slivers,
  first_day: DayNumber,
  blocked: Blockages,
}

type Step =
  | stroke(Letter, first: Index, detour: Index, last: Index)
  | click(Letter, Index)
  | copy_day(DayNumber, List<DayNumber>)
  // Opens the same week with other times blocked, which is how paint gets into them.
  | reopen(Blockages)

fn Setup.size(self) -> Int { 7 * @slots_per_day }

fn Setup.slot_minutes(self) -> Int { 1440 / @slots_per_day }

fn Setup.minutes(self, length: Length) -> Int {
  extra = match length.offset {
    :exact => 0
    :minute_less => -1
    :minute_more => 1
    :half_more => @slot_minutes() / 2
  }

  (length.slots * @slot_minutes() + extra).clamp(0, 7 * 1440)
}

fn Setup.paints(self) -> List<Paint> {
  List.filled_by(@minimums.size, number => Paint {
    name: Letter.all[number].name,
    min_minutes: @minutes(@minimums[number]),
  })
}

// Returns the minutes at which it starts and ends, counted from the same midnight.
fn Setup.start_and_end(self, blockage: Blockage) -> (Int, Int) {
  start = @minutes(blockage.start) % 1440
  (start, start + @minutes(blockage.length).clamp(1, if start == 0 { 1440 } else { 1439 }))
}

fn Setup.rules(self) -> Rules {
  Rules {
    slot_minutes: @slot_minutes(),
    paints: @paints(),
    blocked: @blocked.map(blockage => {
      (start, end) = @start_and_end(blockage)
      days = blockage.days.map(day => Day.all[day])
      BlockedTime { days, start, end: if end > 1440 { end - 1440 } else { end } }
    }),
    max_daily_changes: @limit,
    slivers: @slivers,
    first_day: Day.all[@first_day],
  }
}

fn Setup.cell(self, index: Int) -> Cell {
  Cell { day: Day.all[index / @slots_per_day % 7], slot: index % @slots_per_day }
}

fn Setup.around(self, index: Int) -> Int { index.floor_mod(@size()) }

// Says of each slot whether it's blocked.
fn Setup.blocked_slots(self) -> List<Bool> {
  var blocked = List.filled(@size(), false)
  for blockage in @blocked {
    (start, end) = @start_and_end(blockage)
    for day in blockage.days {
      for slot in start / @slot_minutes()..=(end - 1) / @slot_minutes() {
        blocked[@around(day * @slots_per_day + slot)] = true
      }
    }
  }

  blocked
}

// Lists the indexes of the run that has this one, from its start.
fn Setup.run_through(self, week: [u8], index: Int) -> List<Int> {
  var start = index, length = 1
  while length < week.size and week[@around(start - 1)] == week[index] {
    start -= 1
    length += 1
  }

  while length < week.size and week[@around(start + length)] == week[index] { length += 1 }
  List.filled_by(length, steps => @around(start + steps))
}

fn Setup.is_sliver(self, week: [u8], index: Int) -> Bool {
  if week[index] == '.' { return false }

  @run_through(week, index).size * @slot_minutes() < @minutes(@minimums[week[index] - 'a'])
}

fn Setup.sliver_starts(self, week: [u8]) -> List<Int> {
  List
    .filled_by(week.size, index => index)
    .filter(index => week[index] != week[@around(index - 1)] and @is_sliver(week, index))
}

// Lists every way in which the week breaks the rules.
fn Setup.violations(self, week: [u8]) -> List<Violation> {
  var found = List<Violation>(), changes = [0; 7]
  for start in @sliver_starts(week) {
    cell = @cell(start)
    found.push(:too_short(@paints()[week[start] - 'a'], cell.day, cell.slot * @slot_minutes()))
  }

  for index, letter in week {
    if letter != week[@around(index - 1)] { changes[index / @slots_per_day] += 1 }
  }

  for day, count in changes {
    if @limit is some(limit) and count > limit {
      found.push(:too_many_changes(Day.all[day], limit))
    }
  }

  found
}

fn Setup.without_slivers(self, week: [u8]) -> List<u8> {
  blocked = @blocked_slots()
  var result = copy week
  for start in @sliver_starts(week) {
    for index in @run_through(week, start) {
      if @slivers is not :refuse and not blocked[index] { result[index] = '.' }
    }
  }

  result
}

// Returns none if the sliver at this index has no room to grow.
fn Setup.grown(self, week: [u8], index: Int) -> List<u8>? {
  blocked = @blocked_slots()
  var result = copy week
  while @is_sliver(result, index) {
    run = @run_through(result, index)
    sides = [@around(run[0] + run.size), @around(run[0] - 1)].filter(side => not blocked[side])
    side = try (sides.first_where(side => result[side] == '.') else sides.first())
    result[side] = week[index]
  }

  result
}

fn Setup.covers(self, first: Int, last: Int, index: Int) -> Bool {
  indexes = [first, index, last]
  is_in_order(indexes.map(one => (one / @slots_per_day - @first_day).floor_mod(7)))
    and is_in_order(indexes.map(one => one % @slots_per_day))
}

fn is_in_order(numbers: [Int]) -> Bool { numbers.is_sorted() or numbers.reversed().is_sorted() }

// A week as it was drawn, and as it is once the slivers are dealt with.
data Outcome { drawn: List<u8>, settled: List<u8> }

fn Setup.stroke(self, week: [u8], ink: u8, first: Int, last: Int) -> Outcome {
  blocked = @blocked_slots()
  drawn = List.filled_by(week.size, index => {
    if @covers(first, last, index) and not blocked[index] { ink } else { week[index] }
  })

  var settled = copy drawn
  for start in @sliver_starts(drawn) {
    if @slivers is :refuse or drawn[start] != ink { continue }

    if @slivers is :grow and @grown(settled, start) is some(grown) {
      settled = grown
    } else {
      for undone in @run_through(settled, start) { settled[undone] = week[undone] }
    }
  }

  Outcome { drawn, settled: @without_slivers(settled) }
}

fn Setup.copy_day(self, week: [u8], source: Int, targets: [DayNumber]) -> Outcome {
  blocked = @blocked_slots()
  drawn = List.filled_by(week.size, index => {
    if targets.has(index / @slots_per_day) and not blocked[index] {
      week[source * @slots_per_day + index % @slots_per_day]
    } else {
      week[index]
    }
  })

  erased = @without_slivers(drawn)
  settled = List.filled_by(week.size, index => {
    if index / @slots_per_day == source { week[index] } else { erased[index] }
  })

  Outcome { drawn, settled }
}

fn Setup.letters(self, week: Week) -> List<u8> {
  List.filled_by(@size(), index => (week.get(@cell(index)) else ".").bytes[0])
}

fn Setup.check_preview(self, preview: Preview, outcome: Outcome) {
  expect @letters(preview.week) == outcome.settled
  expect preview.adjusted
    == List
      .filled_by(@size(), index => index)
      .filter(index => outcome.drawn[index] != outcome.settled[index])
      .map(index => @cell(index))

  violations = @violations(outcome.settled)
  expect (preview.violation is none) == violations.is_empty()
  if preview.violation is some(violation) { expect violations.has(violation) }
}

fn check_steps(start: Setup, steps: [Step]) {
  var setup = start, painter = Painter.new(start.rules())
  for step in steps {
    before = setup.letters(painter.week)
    (preview, outcome) = match step {
      :stroke(letter, first, detour, last) =>
        drag_and_release(edit painter, setup, letter, [first, detour, last])
      :click(letter, index) => drag_and_release(edit painter, setup, letter, [index])
      :copy_day(source, targets) => (
        copy_days(edit painter, Day.all[source], targets.map(target => Day.all[target])),
        setup.copy_day(before, source, targets),
      )
      :reopen(blocked) => {
        setup.blocked = blocked
        painter = Painter.open(setup.rules(), painter.summary())
        expect setup.letters(painter.week) == before
        continue
      }
    }

    setup.check_preview(preview, outcome)
    expect setup.letters(painter.week)
      == if preview.violation is none { outcome.settled } else { before }

    // Unless it's told to refuse them, only blocked paint makes a stroke fail over a sliver.
    if preview.violation is some(:too_short(_, _, _)) and step is not :copy_day(_, _) {
      expect setup.slivers is :refuse or setup.has_blocked_paint(before)
    }
  }
}

fn Setup.has_blocked_paint(self, week: [u8]) -> Bool {
  for index, is_blocked in @blocked_slots() {
    if is_blocked and week[index] != '.' { return true }
  }

  false
}

fn drag_and_release(
  edit painter: Painter,
  setup: Setup,
  letter: Letter,
  path: [Int],
) -> (Preview, Outcome) {
  name = Letter.all[Int(letter) % setup.minimums.size].name
  (first, last) = (setup.around(path[0]), setup.around(path[path.size - 1]))
  before = setup.letters(painter.week)
  outcome = setup.stroke(before, if before[first] == name[0] { '.' } else { name[0] }, first, last)

  painter.choose(name)
  painter.press(setup.cell(first))
  for index in path[1..] {
    _ = painter.preview()
    painter.drag(setup.cell(index))
  }

  preview = painter.preview()
  _ = painter.release() catch violation { expect preview.violation == violation }
  (preview, outcome)
}

fn copy_days(edit painter: Painter, source: Day, targets: [Day]) -> Preview {
  preview = painter.preview_copy(source, targets)
  _ = painter.copy_day(source, targets) catch violation { expect preview.violation == violation }
  preview
}

test "a painter agrees with the model" (setup: Setup, steps: List<Step>) {
  set_time_limit(120s)
  check_steps(setup, steps)
}

fn random_length(edit rng: random.Rng, slots_below: Int) -> Length {
  Length { slots: rng.below(slots_below), offset: Offset.all[rng.below(4)] }
}

fn random_blockages(edit rng: random.Rng, slots_per_day: Int) -> Blockages {
  List.filled_by(rng.below(6), _ => Blockage {
    days: List.filled_by(1 + rng.below(2), _ => rng.below(7)),
    start: random_length(edit rng, slots_per_day),
    length: random_length(edit rng, 3),
  })
}

fn random_step(edit rng: random.Rng, setup: Setup) -> Step {
  letter = Letter.all[rng.below(4)]
  size = setup.size()
  match rng.below(10) {
    0 => :reopen(random_blockages(edit rng, setup.slots_per_day))
    1 | 2 => :copy_day(rng.below(7), [rng.below(7), rng.below(7)])
    3 | 4 | 5 => :click(letter, rng.below(size))
    else => :stroke(letter, rng.below(size), rng.below(size), rng.below(size))
  }
}

fn check_long_session(seed: Int, slots_per_day: SlotsPerDay, slivers: Slivers, limit: Limit?) {
  var rng = random.new(seed)
  setup = Setup {
    slots_per_day,
    minimums: List.filled_by(
      1 + rng.below(4),
      number => random_length(edit rng, [7, 4][number % 2]),
    ),
    limit,
    slivers,
    first_day: rng.below(7),
    blocked: [],
  }

  check_steps(setup, List.filled_by(60, _ => random_step(edit rng, setup)))
}

// Generated steps favor small numbers, so these sessions spread evenly over a crowded week.
test "a painter agrees with the model through long sessions" {
  check_long_session(each(0..20), 4, each(Slivers.all), each(none, some(3)))
}

test "a painter agrees with the model on slots from half an hour to a day" {
  slots_per_day = each(1, 2, 3, 5, 9, 16, 48)
  check_long_session(
    100 * slots_per_day + each(0..3),
    slots_per_day,
    each(Slivers.all),
    each(none, some(4)),
  )
}
