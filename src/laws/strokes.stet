// Laws about a stroke, whether a pointer or keys make it. This file is only here for its proofs.

part of painters

// Each cell of a preview is as it was drawn, unless it's listed as adjusted.
pub proof fn preview_is_as_drawn(painter: Painter, cell: Cell) {
  require painter.week.has(cell) and not painter.preview().adjusted.has(cell)
  claim painter.preview().week.get(cell)
    == if painter.stroke is some(stroke)
        and painter.block() is some(block)
        and block.has(cell)
        and not painter.rules.is_blocked(cell) {
          stroke.action.paint_name()
        } else {
          painter.week.get(cell)
        }

  prove painter.week.cell_at(painter.week.index_of(cell)) == cell
}

// Wherever a stroke has wandered, it ends up just like one that went straight to its last cell.
pub fn wandering_leaves_no_trace(
  start: Painter,
  first: Cell,
  path: [Cell],
  last: Cell,
) -> ProofOnly<Bool> {
  require start.week.has(first), path.all(cell => start.week.has(cell)), start.week.has(last)
  claim result

  var wandering = start, straight = start
  wandering.press(first)
  straight.press(first)
  for cell in path { wandering.drag(cell) }

  wandering.drag(last)
  straight.drag(last)
  proof_only(identical(wandering, straight) and wandering.week == start.week)
}

// A stroke that's made with keys ends just like one that a pointer makes between the same cells,
// whether it's kept or refused.
pub fn keys_match_a_pointer(start: Painter, moves: [Key]) -> ProofOnly<Bool> {
  require start.stroke is none and moves.all(key => is_move(key))
  claim succeeds and result

  var typed = start, pointed = start
  _ = typed.press_key(:toggle)
  pointed.press(start.cursor)
  for key in moves {
    invariant identical(typed, Painter { ..pointed, cursor: typed.cursor })

    _ = typed.press_key(key)
  }

  pointed.drag(typed.cursor)
  _ = typed.press_key(:toggle) catch _ {}
  _ = pointed.release() catch _ {}
  proof_only(identical(typed, pointed))
}

fn is_move(key: Key) -> Bool {
  key is :earlier | :later | :previous_day | :next_day | :day_start | :day_end
}

// After `:cancel`, there's nothing left of a stroke to show or to keep.
pub fn cancel_leaves_no_trace(start: Painter) -> ProofOnly<Bool> {
  claim succeeds and result

  var painter = start
  _ = painter.press_key(:cancel)
  shown = painter.preview().week
  _ = painter.release()
  proof_only(shown == start.week and painter.week == start.week)
}
