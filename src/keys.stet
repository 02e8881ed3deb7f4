// Painting from the keyboard, which makes the same strokes as a pointer does.

part of painters

// What a key means. The caller binds real keys to these, to suit the way that its grid is laid out.
pub type Key =
  // These move the cursor, and so stretch any stroke. It stops at the grid's edges.
  | earlier
  | later
  | previous_day
  | next_day
  | day_start
  | day_end
  // Starts a stroke at the cursor, or releases the one that's under way.
  | toggle
  | cancel
  | next_paint
  // Marks the cursor's day as the source.
  | copy_day
  // Copies the source, as it is now, to the cursor's day. With no source, it does nothing.
  | paste_day
  // Fills the whole week's empty time with the chosen paint.
  | fill

// Returns the cells that were adjusted, if the key made an edit.
pub fn Painter.press_key(edit self, key: Key) -> List<Cell> fails Violation {
  spec before = old self

  claim if succeeds {
    every cell in result { @week.has(cell) }
  }

  // A key that makes an edit keeps or refuses it just as `release`, `copy_day` or `fill` would.
  claim if before.edit_by(key) is some(preview) {
    if preview.violation is some(violation) {
      fails violation and @week == before.week
    } else {
      succeeds and @week == preview.week and result == preview.adjusted
    }
  } else {
    succeeds and @week == before.week and result.is_empty()
  }

  claim before.moves_to(key, @cursor)
  claim @stroke == match key {
    :toggle => if before.stroke is none { before.stroke_from(before.cursor) } else { none }
    :cancel => none
    else => before.stroke
  }

  claim @source_day == if key is :copy_day { before.cursor.day } else { before.source_day }
  claim if key is :next_paint {
    every position, paint in @rules.paints {
      if paint == before.brush { @brush == @rules.paints[(position + 1) % @rules.paints.size] }
    }
  } else {
    @brush == before.brush
  }

  match key {
    :earlier => @move_cursor(0, -1)
    :later => @move_cursor(0, 1)
    :previous_day => @move_cursor(-1, 0)
    :next_day => @move_cursor(1, 0)
    :day_start => @cursor.slot = 0
    :day_end => @cursor.slot = @week.slots_per_day() - 1
    :toggle => if @stroke is none { @press(@cursor) } else { return @release() }
    :cancel => @cancel()
    :next_paint => {
      // After the last paint comes the first.
      position = @rules.paints[..@rules.paints.size - 1].find(@brush)
      @brush = @rules.paints[if position is some(at) { at + 1 } else { 0 }]
    }
    :copy_day => @source_day = @cursor.day
    :paste_day => if @source_day is some(source) { return @copy_day(source, [@cursor.day]) }
    :fill => return @fill()
  }

  []
}

type Move = Int where -1 <= it <= 1

fn Painter.move_cursor(edit self, columns: Move, rows: Move) {
  @drag(@rules.nearest_cell(@rules.column_of(@cursor.day) + columns, @cursor.slot + rows))
}

// Returns the preview of the edit that the key would make now, if it would make one.
pub spec fn Painter.edit_by(self, key: Key) -> Preview? {
  if key is :toggle and @stroke is not none { return @preview() }
  if key is :fill { return @preview_fill() }
  if key is :paste_day and @source_day is some(source) {
    return @preview_copy(source, [@cursor.day])
  }

  none
}

// The key takes the cursor to this cell, which for most keys is where it already is.
pub spec fn Painter.moves_to(self, key: Key, cell: Cell) -> Bool {
  last_slot = @week.slots_per_day() - 1
  slot = match key {
    :earlier => max(@cursor.slot - 1, 0)
    :later => min(@cursor.slot + 1, last_slot)
    :day_start => 0
    :day_end => last_slot
    else => @cursor.slot
  }

  column = match key {
    :previous_day => max(@rules.column_of(@cursor.day) - 1, 0)
    :next_day => min(@rules.column_of(@cursor.day) + 1, 6)
    else => @rules.column_of(@cursor.day)
  }

  cell.slot == slot and @rules.column_of(cell.day) == column
}
