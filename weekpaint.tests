// Compares the package with a plain model, through its public interface. The model's week is a
// letter for each slot from Monday's first, with a dot for an empty slot.

import json
import random

type DayNumber = Int where 0 <= it < 7
type SlotsPerDay = Int where 1 <= it <= 48 and 1440 % it == 0
type Letter = a | b | c | d
type Limit = Int where 0 <= it <= 6

// These are taken around the week or the day, so that they suit any slot size.
type Index = Int where 0 <= it < 7 * 48
type SlotCount = Int where 0 <= it <= 48

// A number of minutes. Mistakes in rounding show at the edges of slots, so most are near one.
data Length { slots: SlotCount, offset: Offset }
type Offset = exact | minute_less | minute_more | half_more

data Blockage { days: List<DayNumber>, start: Length, length: Length }
type Blockages = List<Blockage> where it.size <= 5

// There's a paint for each minimum, named from "a" on.
type Minimums = List<Length> where 1 <= it.size <= 4

data Setup {
  slots_per_day: SlotsPerDay,
  minimums: Minimums,
  limit: Limit?,
  slivers: Slivers,
  first_day: DayNumber,
  blocked: Blockages,
  // The slots from midnight to the day start, taken around the day.
  start_slots: SlotCount,
}

// One call of the painter. Any of them can come while a stroke is under way.
type Call =
  | choose(Letter)
  | press(Index)
  | drag(Index)
  | release
  | cancel
  | copy_day(DayNumber, List<DayNumber>)
  | fill
  | press_key(Key)
  // Opens the same week with other times blocked, which is how paint gets into them.
  | reopen(Blockages)

// Single calls seldom add up to a stroke, so a step can also be a whole one.
type Step =
  | stroke(Letter, first: Index, detour: Index, last: Index)
  | click(Letter, Index)
  | typed_stroke(List<Key>)
  | call(Call)
  // Saves the week, and tries to open it with another day start.
  | move_day_start(SlotCount)

fn Step.calls(self) -> List<Call> {
  match self {
    :stroke(letter, first, detour, last) => [
      :choose(letter),
      :press(first),
      :drag(detour),
      :drag(last),
      :release,
    ]
    :click(letter, index) => [:choose(letter), :press(index), :release]
    :typed_stroke(keys) => {
      toggle: List<Key> = [:toggle]
      (toggle + keys + toggle).map(key => Call.press_key(key))
    }
    :call(call) => [call]
    :move_day_start(_) => []
  }
}

fn Setup.size(self) -> Int { 7 * @slots_per_day }

fn Setup.slot_minutes(self) -> Int { 1440 / @slots_per_day }

// A slot's index is this much less than it would be if the days started at midnight.
fn Setup.shift(self) -> Int { @start_slots % @slots_per_day }

fn Setup.calendar_start(self, index: Int) -> CalendarTime {
  at_midnight = @cell(index + @shift())
  CalendarTime { day: at_midnight.day, minute: at_midnight.slot * @slot_minutes() }
}

fn Setup.minutes(self, length: Length) -> Int {
  extra = match length.offset {
    :exact => 0
    :minute_less => -1
    :minute_more => 1
    :half_more => @slot_minutes() / 2
  }

  (length.slots * @slot_minutes() + extra).clamp(0, 7 * 1440)
}

fn Setup.paints(self) -> List<Paint> {
  List.filled_by(@minimums.size, number => Paint {
    name: Letter.all[number].name,
    min_minutes: @minutes(@minimums[number]),
  })
}

// Returns the minutes at which it starts and ends, counted from the same midnight.
fn Setup.start_and_end(self, blockage: Blockage) -> (Int, Int) {
  start = @minutes(blockage.start) % 1440
  (start, start + @minutes(blockage.length).clamp(1, if start == 0 { 1440 } else { 1439 }))
}

fn Setup.rules(self) -> Rules {
  Rules {
    slot_minutes: @slot_minutes(),
    paints: @paints(),
    blocked: @blocked.map(blockage => {
      (start, end) = @start_and_end(blockage)
      BlockedTime {
        days: days_of(blockage.days),
        start,
        end: if end > 1440 { end - 1440 } else { end },
      }
    }),
    max_daily_changes: @limit,
    slivers: @slivers,
    first_day: Day.all[@first_day],
    day_start: @shift() * @slot_minutes(),
  }
}

fn Setup.cell(self, index: Int) -> Cell {
  Cell { day: Day.all[index / @slots_per_day % 7], slot: index % @slots_per_day }
}

fn Setup.around(self, index: Int) -> Int { index.floor_mod(@size()) }

// Says of each slot whether it's blocked.
fn Setup.blocked_slots(self) -> List<Bool> {
  var blocked = List.filled(@size(), false)
  for blockage in @blocked {
    (start, end) = @start_and_end(blockage)
    for day in blockage.days {
      for slot in start / @slot_minutes()..=(end - 1) / @slot_minutes() {
        blocked[@around(day * @slots_per_day + slot - @shift())] = true
      }
    }
  }

  blocked
}

// Lists the indexes of the run that has this one, from its start.
fn Setup.run_through(self, week: [u8], index: Int) -> List<Int> {
  var start = index, length = 1
  while length < week.size and week[@around(start - 1)] == week[index] {
    start -= 1
    length += 1
  }

  while length < week.size and week[@around(start + length)] == week[index] { length += 1 }
  List.filled_by(length, steps => @around(start + steps))
}

fn Setup.is_sliver(self, week: [u8], index: Int) -> Bool {
  if week[index] == '.' { return false }

  @run_through(week, index).size * @slot_minutes() < @minutes(@minimums[week[index] - 'a'])
}

fn Setup.sliver_starts(self, week: [u8]) -> List<Int> {
  List
    .filled_by(week.size, index => index)
    .filter(index => week[index] != week[@around(index - 1)] and @is_sliver(week, index))
}

// Lists every way in which the week breaks the rules.
fn Setup.violations(self, week: [u8]) -> List<Violation> {
  var found = List<Violation>(), changes = [0; 7]
  for start in @sliver_starts(week) {
    time = @calendar_start(start)
    found.push(:too_short(@paints()[week[start] - 'a'], time.day, time.minute))
  }

  for index, letter in week {
    if letter != week[@around(index - 1)] { changes[index / @slots_per_day] += 1 }
  }

  for day, count in changes {
    if @limit is some(limit) and count > limit {
      found.push(:too_many_changes(Day.all[day], limit))
    }
  }

  found
}

fn Setup.without_slivers(self, week: [u8]) -> List<u8> {
  blocked = @blocked_slots()
  var result = copy week
  for start in @sliver_starts(week) {
    for index in @run_through(week, start) {
      if @slivers is not :refuse and not blocked[index] { result[index] = '.' }
    }
  }

  result
}

// Returns none if the sliver at this index has no room to grow.
fn Setup.grown(self, week: [u8], index: Int) -> List<u8>? {
  blocked = @blocked_slots()
  var result = copy week
  while @is_sliver(result, index) {
    run = @run_through(result, index)
    sides = [@around(run[0] + run.size), @around(run[0] - 1)].filter(side => not blocked[side])
    side = try (sides.first_where(side => result[side] == '.') else sides.first())
    result[side] = week[index]
  }

  result
}

fn Setup.covers(self, first: Int, last: Int, index: Int) -> Bool {
  indexes = [first, index, last]
  is_in_order(indexes.map(one => (one / @slots_per_day - @first_day).floor_mod(7)))
    and is_in_order(indexes.map(one => one % @slots_per_day))
}

fn is_in_order(numbers: [Int]) -> Bool { numbers.is_sorted() or numbers.reversed().is_sorted() }

// A week as it was drawn, and as it is once the slivers are dealt with.
data Outcome { drawn: List<u8>, settled: List<u8> }

fn Setup.stroke(self, week: [u8], ink: u8, first: Int, last: Int) -> Outcome {
  blocked = @blocked_slots()
  drawn = List.filled_by(week.size, index => {
    if @covers(first, last, index) and not blocked[index] { ink } else { week[index] }
  })

  var settled = copy drawn
  for start in @sliver_starts(drawn) {
    if @slivers is :refuse or drawn[start] != ink { continue }

    if @slivers is :grow and @grown(settled, start) is some(grown) {
      settled = grown
    } else {
      for undone in @run_through(settled, start) { settled[undone] = week[undone] }
    }
  }

  Outcome { drawn, settled: @without_slivers(settled) }
}

fn Setup.copy_day(self, week: [u8], source: Int, targets: [DayNumber]) -> Outcome {
  blocked = @blocked_slots()
  drawn = List.filled_by(week.size, index => {
    if targets.has(index / @slots_per_day) and not blocked[index] {
      week[source * @slots_per_day + index % @slots_per_day]
    } else {
      week[index]
    }
  })

  erased = @without_slivers(drawn)
  settled = List.filled_by(week.size, index => {
    if index / @slots_per_day == source { week[index] } else { erased[index] }
  })

  Outcome { drawn, settled }
}

// Only empty slots are written, so a gap that's too short goes back to being empty.
fn Setup.fill(self, week: [u8], ink: u8) -> Outcome {
  blocked = @blocked_slots()
  gaps = List
    .filled_by(week.size, index => index)
    .filter(index => week[index] == '.' and not blocked[index])
  var drawn = copy week
  for index in gaps { drawn[index] = ink }

  var settled = copy drawn
  for index in gaps {
    if @slivers is not :refuse and @is_sliver(drawn, index) { settled[index] = '.' }
  }

  Outcome { drawn, settled }
}

fn Setup.letters(self, week: Week) -> List<u8> {
  List.filled_by(@size(), index => (week.get(@cell(index)) else ".").bytes[0])
}

fn Setup.adjusted(self, outcome: Outcome) -> List<Cell> {
  List
    .filled_by(@size(), index => index)
    .filter(index => outcome.drawn[index] != outcome.settled[index])
    .map(index => @cell(index))
}

fn Setup.check_preview(self, preview: Preview, outcome: Outcome) {
  expect @letters(preview.week) == outcome.settled
  expect preview.adjusted == @adjusted(outcome)

  violations = @violations(outcome.settled)
  expect (preview.violation is none) == violations.is_empty()
  if preview.violation is some(violation) { expect violations.has(violation) }
}

fn Setup.has_blocked_paint(self, week: [u8]) -> Bool {
  for index, is_blocked in @blocked_slots() {
    if is_blocked and week[index] != '.' { return true }
  }

  false
}

data ModelStroke { first: Int, ink: u8 }

data Model {
  setup: Setup,
  week: List<u8>,
  brush: u8 = 'a',
  cursor: Int,
  stroke: ModelStroke? = none,
  source: Int? = none,
}

fn Model.new(take setup: Setup, take week: List<u8>) -> Model {
  Model { cursor: setup.first_day * setup.slots_per_day, setup, week }
}

fn Model.unchanged(self) -> Outcome { Outcome { drawn: @week, settled: @week } }

fn Model.preview(self) -> Outcome {
  stroke = @stroke else return @unchanged()
  @setup.stroke(@week, stroke.ink, stroke.first, @cursor)
}

// Makes the call, and returns the edit that it tried.
fn Model.make(edit self, call: Call) -> Outcome {
  var outcome = @unchanged()
  match call {
    :choose(letter) => if Int(letter) < @setup.minimums.size { @brush = letter.name[0] }
    :press(index) => {
      @cursor = @setup.around(index)
      @stroke = ModelStroke {
        first: @cursor,
        ink: if @week[@cursor] == @brush { '.' } else { @brush },
      }
    }
    :drag(index) => @cursor = @setup.around(index)
    :release => {
      outcome = @preview()
      @stroke = none
    }
    :cancel => @stroke = none
    :copy_day(source, targets) => outcome = @setup.copy_day(@week, source, targets)
    :fill => outcome = @setup.fill(@week, @brush)
    :press_key(key) => return @press_key(key)
    :reopen(blocked) => self = Model.new(Setup { ..@setup, blocked }, @week)
  }

  if @setup.violations(outcome.settled).is_empty() { @week = outcome.settled }
  outcome
}

fn Model.press_key(edit self, key: Key) -> Outcome {
  per_day = @setup.slots_per_day
  (day, slot) = (@cursor / per_day, @cursor % per_day)
  match key {
    :earlier => if slot > 0 { @cursor -= 1 }
    :later => if slot < per_day - 1 { @cursor += 1 }
    :previous_day => if day != @setup.first_day { @cursor = @setup.around(@cursor - per_day) }
    :next_day => if (day + 1) % 7 != @setup.first_day { @cursor = @setup.around(@cursor + per_day) }
    :day_start => @cursor -= slot
    :day_end => @cursor += per_day - 1 - slot
    :toggle => return @make(if @stroke is none { :press(@cursor) } else { :release })
    :cancel => @stroke = none
    :next_paint => @brush = u8('a') + u8((@brush - 'a' + 1) % @setup.minimums.size)
    :copy_day => @source = day
    :paste_day => if @source is some(source) { return @make(:copy_day(source, [day])) }
    :fill => return @make(:fill)
  }

  @unchanged()
}

// Makes the call, and returns the cells that it adjusted.
fn make(edit painter: Painter, setup: Setup, call: Call) -> List<Cell> {
  match call {
    :choose(letter) => painter.choose(letter.name)
    :press(index) => painter.press(setup.cell(index))
    :drag(index) => painter.drag(setup.cell(index))
    :release => return painter.release()
    :cancel => painter.cancel()
    :copy_day(source, targets) => return painter.copy_day(Day.all[source], days_of(targets))
    :fill => return painter.fill()
    :press_key(key) => return painter.press_key(key)
    :reopen(_) => painter = Painter.open(setup.rules(), painter.summary()) catch _ {
      panic("a painter's own summary was refused")
    }
  }

  []
}

fn days_of(numbers: [DayNumber]) -> List<Day> { numbers.map(number => Day.all[number]) }

fn check_call(edit painter: Painter, edit model: Model, call: Call) {
  outcome = model.make(call)
  setup = model.setup
  var preview = painter.preview()
  if call is :copy_day(source, targets) {
    preview = painter.preview_copy(Day.all[source], days_of(targets))
    setup.check_preview(preview, outcome)
  } else if call is :fill {
    preview = painter.preview_fill()
    setup.check_preview(preview, outcome)
  }

  var refusals = setup.violations(outcome.settled)
  if call is :choose(letter) and Int(letter) >= setup.minimums.size {
    refusals.push(:unknown_paint(letter.name))
  }

  adjusted = make(edit painter, setup, call) catch violation {
    expect refusals.has(violation)
    if call is :release | :copy_day(_, _) | :fill { expect preview.violation == violation }
    return
  }

  expect refusals.is_empty()
  expect adjusted == setup.adjusted(outcome)
}

fn check_move(edit painter: Painter, edit model: Model, start_slots: SlotCount) {
  setup = Setup { ..model.setup, start_slots }
  week = List.filled_by(
    setup.size(),
    index => model.week[setup.around(index + setup.shift() - model.setup.shift())],
  )
  refusals = setup.violations(week)
  saved = json.decode<Summary>(json.encode(painter.summary()))
  expect saved.expand(setup.slot_minutes()) == painter.week

  painter = Painter.open(setup.rules(), saved) catch Violation(violation) {
    expect refusals.has(violation)
    return
  }

  expect refusals.is_empty()
  model = Model.new(setup, week)
  for index in 0..setup.size() {
    start = setup.calendar_start(index)
    last = CalendarTime { ..start, minute: start.minute + setup.slot_minutes() - 1 }
    expect painter.week.start_of(setup.cell(index)) == start
    expect [start, last].all(time => painter.week.cell_holding(time) == setup.cell(index))
  }
}

fn check_state(painter: Painter, model: Model) {
  setup = model.setup
  expect painter.rules == setup.rules()
  expect setup.letters(painter.week) == model.week
  expect painter.brush == setup.paints()[model.brush - 'a']
  expect painter.cursor == setup.cell(model.cursor)
  expect painter.source_day == model.source.map(day => Day.all[day])

  preview = painter.preview()
  setup.check_preview(preview, model.preview())

  // Unless it's told to refuse them, only blocked paint makes a stroke fail over a sliver.
  if preview.violation is some(:too_short(_, _, _)) {
    expect setup.slivers is :refuse or setup.has_blocked_paint(model.week)
  }

  expect (painter.block() is none) == (model.stroke is none)
  if painter.block() is some(block) and model.stroke is some(stroke) {
    for index in 0..setup.size() {
      expect block.has(setup.cell(index)) == setup.covers(stroke.first, model.cursor, index)
    }
  }
}

fn check_steps(setup: Setup, steps: [Step]) {
  var painter = Painter.new(setup.rules()), model = Model.new(setup, List.filled(setup.size(), '.'))
  check_state(painter, model)
  for step in steps {
    for call in step.calls() {
      check_call(edit painter, edit model, call)
      check_state(painter, model)
    }

    if step is :move_day_start(start_slots) {
      check_move(edit painter, edit model, start_slots)
      check_state(painter, model)
    }
  }
}

test "a painter agrees with the model" (setup: Setup, steps: List<Step>) {
  set_time_limit(120s)
  check_steps(setup, steps)
}

fn random_length(edit rng: random.Rng, slots_below: Int) -> Length {
  Length { slots: rng.below(slots_below), offset: Offset.all[rng.below(4)] }
}

fn random_blockages(edit rng: random.Rng, slots_per_day: Int) -> Blockages {
  List.filled_by(rng.below(6), _ => Blockage {
    days: List.filled_by(1 + rng.below(2), _ => rng.below(7)),
    start: random_length(edit rng, slots_per_day),
    length: random_length(edit rng, 3),
  })
}

fn random_step(edit rng: random.Rng, setup: Setup) -> Step {
  // Now and then this is a paint that the rules don't have.
  letter = Letter.all[rng.below(if rng.below(10) == 0 { 4 } else { setup.minimums.size })]
  size = setup.size()
  match rng.below(20) {
    0 => :call(:reopen(random_blockages(edit rng, setup.slots_per_day)))
    1 | 2 => :call(:copy_day(rng.below(7), [rng.below(7), rng.below(7)]))
    3 | 4 | 5 => :click(letter, rng.below(size))
    6 | 7 | 8 | 9 => :stroke(letter, rng.below(size), rng.below(size), rng.below(size))
    10 | 11 => :typed_stroke(List.filled_by(rng.below(6), _ => random_key(edit rng)))
    12 | 13 => :call(:press(rng.below(size)))
    14 => :call(:drag(rng.below(size)))
    15 => :call(:choose(letter))
    16 | 17 => :call(if rng.below(4) == 0 { :cancel } else { :release })
    else => :call(:press_key(random_key(edit rng)))
  }
}

// Fills leave few empty slots for the other edits to meet, so they have sessions of their own.
const keys_without_fill = Key.all.filter(key => key is not :fill)

fn random_key(edit rng: random.Rng) -> Key { keys_without_fill[rng.below(keys_without_fill.size)] }

// Nothing is blocked at first, and the days start at midnight.
fn random_setup(
  edit rng: random.Rng,
  slots_per_day: SlotsPerDay,
  slivers: Slivers,
  limit: Limit?,
) -> Setup {
  Setup {
    slots_per_day,
    minimums: List.filled_by(
      1 + rng.below(4),
      number => random_length(edit rng, [7, 4][number % 2]),
    ),
    limit,
    slivers,
    first_day: rng.below(7),
    blocked: [],
    start_slots: 0,
  }
}

fn occasional_move(edit rng: random.Rng, setup: Setup) -> Step? {
  if rng.below(8) != 0 { return none }

  :move_day_start(rng.below(setup.slots_per_day))
}

fn occasional_fill(edit rng: random.Rng) -> Step? {
  if rng.below(12) != 0 { return none }

  :call(if rng.below(2) == 0 { :fill } else { :press_key(:fill) })
}

// Generated steps favor small numbers, so these sessions spread evenly over a crowded week.
fn check_long_session(setup: Setup, next_step: fn() -> Step) {
  check_steps(setup, List.filled_by(120, _ => next_step()))
}

test "a painter agrees with the model through long sessions" {
  var rng = random.new(each(0..20))
  setup = random_setup(edit rng, 4, each(Slivers.all), each(none, some(3)))
  check_long_session(setup, () => random_step(edit rng, setup))
}

test "a painter agrees with the model on slots from half an hour to a day" {
  slots_per_day = each(1, 2, 3, 5, 9, 16, 48)
  var rng = random.new(100 * slots_per_day + each(0..3))
  setup = random_setup(edit rng, slots_per_day, each(Slivers.all), each(none, some(4)))
  check_long_session(setup, () => random_step(edit rng, setup))
}

test "a painter agrees with the model as its week is saved and opened at other day starts" {
  set_time_limit(120s)
  slots_per_day = each(2, 4, 5, 9, 48)
  var rng = random.new(1000 * slots_per_day + each(0..3))
  var setup = random_setup(edit rng, slots_per_day, each(Slivers.all), each(none, some(3)))
  setup.start_slots = rng.below(slots_per_day)
  check_long_session(
    setup,
    () => occasional_move(edit rng, setup) else random_step(edit rng, setup),
  )
}

test "a painter agrees with the model as its week is filled" {
  set_time_limit(120s)
  slots_per_day = each(1, 4, 9, 16)
  var rng = random.new(10_000 * slots_per_day + each(0..4))
  var setup = random_setup(edit rng, slots_per_day, each(Slivers.all), each(none, some(3)))
  setup.start_slots = rng.below(slots_per_day)
  check_long_session(setup, () => {
    occasional_move(edit rng, setup)
      else occasional_fill(edit rng)
      else random_step(edit rng, setup)
  })
}
