// Painting from the keyboard, which makes the same strokes as a pointer does.

part of painters

// What a key means. The caller binds real keys to these, to suit the way that its grid is laid out.
pub type Key =
  // These move the cursor, and so stretch any stroke. It stops at the grid's edges.
  | earlier
  | later
  | previous_day
  | next_day
  | day_start
  | day_end
  // Starts a stroke at the cursor, or releases the one that's under way.
  | toggle
  | cancel
  | next_paint
  // Marks the cursor's day as the source.
  | copy_day
  // Copies the source, as it is now, to the cursor's day. With no source, it does nothing.
  | paste_day

// Returns the cells that were adjusted, if the key made an edit.
pub fn Painter.press_key(edit self, key: Key) -> List<Cell> fails Violation {
  claim if fails or key is not (:toggle | :paste_day) { @week == old @week }

  match key {
    :earlier => @move_cursor(0, -1)
    :later => @move_cursor(0, 1)
    :previous_day => @move_cursor(-1, 0)
    :next_day => @move_cursor(1, 0)
    :day_start => @cursor.slot = 0
    :day_end => @cursor.slot = @week.slots_per_day() - 1
    :toggle => if @stroke is none { @press(@cursor) } else { return @release() }
    :cancel => @cancel()
    :next_paint => {
      position = @rules.paints.find(@brush) else panic("the brush is always one of the paints")
      @brush = @rules.paints[(position + 1) % @rules.paints.size]
    }
    :copy_day => @source_day = @cursor.day
    :paste_day => if @source_day is some(source) { return @copy_day(source, [@cursor.day]) }
  }

  []
}

fn Painter.move_cursor(edit self, columns: Int, rows: Int) {
  @drag(@rules.nearest_cell(@rules.column_of(@cursor.day) + columns, @cursor.slot + rows))
}
