// Laws about several calls in a row. This file is only here for its proofs.

part of painters

pub type Call =
  | choose(Text)
  | press(Cell)
  | drag(Cell)
  | release
  | cancel
  | copy_day(Day, List<Day>)
  | fill
  | press_key(Key)

// Any cell that the call names is on the grid, as `press` and `drag` require.
fn Call.fits(self, rules: Rules) -> Bool {
  match self {
    :press(cell) | :drag(cell) => cell.slot < minutes_per_day / rules.slot_minutes
    else => true
  }
}

// A blocked cell is the same after any calls at all, whether they're kept or refused.
pub fn make_calls(edit painter: Painter, calls: [Call], watched: Cell) {
  require watched.slot < minutes_per_day / painter.rules.slot_minutes
  require painter.rules.is_blocked(watched), calls.all(call => call.fits(painter.rules))
  claim painter.week.get(watched) == (old painter).week.get(watched)

  for call in calls {
    prove painter.week.cell_at(painter.week.index_of(watched)) == watched
    make_call(edit painter, call) catch _ {}
  }
}

// So is a blocked clock time, since its cell is blocked whenever the day starts. No other cell is.
pub proof fn blocks_by_the_clock(painter: Painter, cell: Cell) {
  require painter.week.has(cell)
  claim painter.rules.is_blocked(cell) == any time: CalendarTime {
    painter.week.cell_holding(time) == cell
      and any blocked in painter.rules.blocked { blocked.includes(time.day, time.minute) }
  }

  (week, start) = (painter.week, painter.week.start_of(cell))
  prove start.minute + week.slot_minutes <= minutes_per_day
  prove every time: CalendarTime {
    (week.cell_holding(time) == cell)
      == (time.day == start.day and start.minute <= time.minute < start.minute + week.slot_minutes)
  }
}

fn make_call(edit painter: Painter, call: Call) {
  require call.fits(painter.rules)
  claim painter.rules == old painter.rules
  claim painter.rules.keep_blocked(old painter.week, painter.week)

  match call {
    :choose(name) => painter.choose(name)
    :press(cell) => painter.press(cell)
    :drag(cell) => painter.drag(cell)
    :release => _ = painter.release()
    :cancel => painter.cancel()
    :copy_day(source, targets) => _ = painter.copy_day(source, targets)
    :fill => _ = painter.fill()
    :press_key(key) => _ = painter.press_key(key)
  }
}

// Wherever a stroke has wandered, it ends up just like one that went straight to its last cell.
pub fn wandering_leaves_no_trace(
  start: Painter,
  first: Cell,
  path: [Cell],
  last: Cell,
) -> ProofOnly<Bool> {
  require start.week.has(first), path.all(cell => start.week.has(cell)), start.week.has(last)
  claim result

  var wandering = start, straight = start
  wandering.press(first)
  straight.press(first)
  for cell in path { wandering.drag(cell) }

  wandering.drag(last)
  straight.drag(last)
  proof_only(identical(wandering, straight) and wandering.week == start.week)
}

// A stroke that's made with keys ends just like one that a pointer makes between the same cells,
// whether it's kept or refused.
pub fn keys_match_a_pointer(start: Painter, moves: [Key]) -> ProofOnly<Bool> {
  require start.stroke is none and moves.all(key => is_move(key))
  claim succeeds and result

  var typed = start, pointed = start
  _ = typed.press_key(:toggle)
  pointed.press(start.cursor)
  for key in moves {
    invariant identical(typed, Painter { ..pointed, cursor: typed.cursor })

    _ = typed.press_key(key)
  }

  pointed.drag(typed.cursor)
  _ = typed.press_key(:toggle) catch _ {}
  _ = pointed.release() catch _ {}
  proof_only(identical(typed, pointed))
}

fn is_move(key: Key) -> Bool {
  key is :earlier | :later | :previous_day | :next_day | :day_start | :day_end
}

// After `:cancel`, there's nothing left of a stroke to show or to keep.
pub fn cancel_leaves_no_trace(start: Painter) -> ProofOnly<Bool> {
  claim succeeds and result

  var painter = start
  _ = painter.press_key(:cancel)
  shown = painter.preview().week
  _ = painter.release()
  proof_only(shown == start.week and painter.week == start.week)
}

// Each cell of a preview is as it was drawn, unless it's listed as adjusted.
pub proof fn preview_is_as_drawn(painter: Painter, cell: Cell) {
  require painter.week.has(cell) and not painter.preview().adjusted.has(cell)
  claim painter.preview().week.get(cell)
    == if painter.stroke is some(stroke)
        and painter.block() is some(block)
        and block.has(cell)
        and not painter.rules.is_blocked(cell) {
          stroke.action.paint_name()
        } else {
          painter.week.get(cell)
        }

  prove painter.week.cell_at(painter.week.index_of(cell)) == cell
}

// If a saved week opens, each minute of the calendar week has just the paint that was saved for it.
pub proof fn opens_by_the_clock(rules: Rules, saved: Summary, time: CalendarTime, name: Str) {
  claim if Painter.open(rules, saved) returns opened {
    (opened.week.paint_at(time) == name) == saved.paints(time, name)
  }

  summaries.expands_by_the_clock(saved, rules.slot_minutes, time, name)
}

// Saving a week and opening it never moves its hours, whatever the two day starts and slot sizes.
pub proof fn reopening_moves_nothing(painter: Painter, rules: Rules, time: CalendarTime) {
  claim if Painter.open(rules, painter.summary()) returns opened {
    opened.week.paint_at(time) == painter.week.paint_at(time)
  }

  saved = painter.summary()
  if Painter.open(rules, saved) returns opened {
    paint = opened.week.paint_at(time) else painter.week.paint_at(time)
    if paint is some(name) {
      summaries.expands_by_the_clock(saved, painter.rules.slot_minutes, time, name)
      opens_by_the_clock(rules, saved, time, name)
    }
  }
}
