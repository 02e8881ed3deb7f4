// Laws about blocked time. This file is only here for its proofs.

part of painters

pub type Call =
  | choose(Text)
  | press(Cell)
  | drag(Cell)
  | release
  | cancel
  | copy_day(Day, List<Day>)
  | fill
  | press_key(Key)

// Any cell that the call names is on the grid, as `press` and `drag` require.
fn Call.fits(self, rules: Rules) -> Bool {
  match self {
    :press(cell) | :drag(cell) => cell.slot < minutes_per_day / rules.slot_minutes
    else => true
  }
}

// A blocked cell is the same after any calls at all, whether they're kept or refused.
pub fn make_calls(edit painter: Painter, calls: [Call], watched: Cell) {
  require watched.slot < minutes_per_day / painter.rules.slot_minutes
  require painter.rules.is_blocked(watched), calls.all(call => call.fits(painter.rules))
  claim painter.week.get(watched) == (old painter).week.get(watched)

  for call in calls {
    prove painter.week.cell_at(painter.week.index_of(watched)) == watched
    make_call(edit painter, call) catch _ {}
  }
}

fn make_call(edit painter: Painter, call: Call) {
  require call.fits(painter.rules)
  claim painter.rules == old painter.rules
  claim painter.rules.keep_blocked(old painter.week, painter.week)

  match call {
    :choose(name) => painter.choose(name)
    :press(cell) => painter.press(cell)
    :drag(cell) => painter.drag(cell)
    :release => _ = painter.release()
    :cancel => painter.cancel()
    :copy_day(source, targets) => _ = painter.copy_day(source, targets)
    :fill => _ = painter.fill()
    :press_key(key) => _ = painter.press_key(key)
  }
}

// Whenever the day starts, a cell is blocked exactly when it holds a blocked clock time. So such a
// time never changes either.
pub proof fn blocks_by_the_clock(painter: Painter, cell: Cell) {
  require painter.week.has(cell)
  claim painter.rules.is_blocked(cell) == any time: CalendarTime {
    painter.week.cell_holding(time) == cell
      and any blocked in painter.rules.blocked { blocked.includes(time.day, time.minute) }
  }

  (week, start) = (painter.week, painter.week.start_of(cell))
  prove start.minute + week.slot_minutes <= minutes_per_day
  prove every time: CalendarTime {
    (week.cell_holding(time) == cell)
      == (time.day == start.day and start.minute <= time.minute < start.minute + week.slot_minutes)
  }
}
