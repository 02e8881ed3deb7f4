// Works out what an edit would do to a week, without keeping it.

import ./limits { Rules, Violation }
import ./runs { Paint }
import ./weeks { Cell, Day, Week }

// Erasing empties a cell, whatever paint it has.
pub type Action = paint(Paint) | erase

// A rectangle of the grid, including both its first and its last slot.
pub data Block { days: List<Day>, first_slot: Size, last_slot: Size }

pub data Preview {
  // The week after the edit, even if that will be refused.
  week: Week,
  // Why the edit will be refused, if it will.
  violation: Violation?,
}

pub fn Action.paint_name(self) -> Text? {
  match self {
    :paint(paint) => paint.name
    :erase => none
  }
}

pub fn Block.has(self, cell: Cell) -> Bool {
  @days.has(cell.day) and @first_slot <= cell.slot <= @last_slot
}

pub fn block_between(rules: Rules, a: Cell, b: Cell) -> Block {
  claim every cell: Cell {
    result.has(cell)
      == (is_between(cell.slot, a.slot, b.slot)
        and is_between(rules.column_of(cell.day), rules.column_of(a.day), rules.column_of(b.day)))
  }

  (one, other) = (rules.column_of(a.day), rules.column_of(b.day))
  Block {
    days: rules.columns()[min(one, other)..max(one, other) + 1].map(day => day),
    first_slot: min(a.slot, b.slot),
    last_slot: max(a.slot, b.slot),
  }
}

pub spec fn is_between(n: Int, a: Int, b: Int) -> Bool { a <= n <= b or b <= n <= a }

pub fn stroke(rules: Rules, week: Week, block: Block, action: Action) -> Preview {
  require week.slot_minutes == rules.slot_minutes
  claim rules.keep_blocked(week, result.week)
  claim (result.violation is none) == rules.allow(result.week)

  drawn = filled(rules, week, block, action)
  Preview { violation: rules.violation(drawn), week: drawn }
}

// Returns the week with the action applied to each cell of the block that isn't blocked.
pub fn filled(rules: Rules, week: Week, block: Block, action: Action) -> Week {
  require week.slot_minutes == rules.slot_minutes
  claim result.slot_minutes == week.slot_minutes
  claim every index, slot in result.slots {
    cell = week.cell_at(index)
    slot
      == if block.has(cell) and not rules.is_blocked(cell) {
        action.paint_name()
      } else {
        week.slots[index]
      }
  }

  var drawn = week
  for index in 0..week.slots.size {
    cell = week.cell_at(index)
    if block.has(cell) and not rules.is_blocked(cell) { drawn.slots[index] = action.paint_name() }
  }

  drawn
}
