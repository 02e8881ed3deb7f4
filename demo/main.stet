// Paints a heating program in the terminal, with the mouse or the keyboard. It prints the summary
// when you quit. It takes an optional day start, as in `demo 06:00`.

import screen_io
import terminal
import time
import weekpaint { BlockedTime, Cell, ClockMinute, Day, Key, Paint, Painter, Preview, Rules }
import extra/term_ui as ui
import extra/tui

const rules = Rules {
  slot_minutes: 30,
  paints: [Paint { name: "warm", min_minutes: 60 }, Paint { name: "eco", min_minutes: 90 }],
  blocked: [BlockedTime { days: Day.all, start: 2 * 60, end: 4 * 60 }],
  max_daily_changes: 6,
}

// Each day is a line of the screen, below the hours and to the right of the day's name.
const grid_left = 4
const grid_top = 1

type App {
  painter: Painter,
  // The left button was pressed on the grid, and is still down. The painter can't tell who started
  // its stroke, so only this button's drag and release are passed on.
  is_dragging: Bool = false,
  notice: Text = "",
}

table meaning_of(key: tui.Key) -> Key? {
  :left      => :earlier
  :right     => :later
  :up        => :previous_day
  :down      => :next_day
  :home      => :day_start
  :end       => :day_end
  :char(' ') => :toggle
  :escape    => :cancel
  :tab       => :next_paint
  :char('c') => :copy_day
  :char('v') => :paste_day
  :char('f') => :fill
  else       => none
}

// Returns false for an event that isn't the painter's.
fn App.handle(edit self, event: tui.Event) -> Bool {
  adjusted = match event {
    :key(key, :plain) => @painter.press_key(meaning_of(key) else return false)
    :mouse(mouse) => {
      (column, row) = (mouse.row - grid_top, mouse.column - grid_left)
      cell = @painter.rules.nearest_cell(column, row)
      is_on_grid = @painter.rules.column_of(cell.day) == column and cell.slot == row
      match mouse.act {
        :press(:left) if is_on_grid => {
          @is_dragging = true
          @painter.press(cell)
          []
        }
        :drag(:left) if @is_dragging => {
          @painter.drag(cell)
          []
        }
        // The oldest terminals don't say which button was released.
        :release(some(:left) | none) if @is_dragging => {
          @is_dragging = false
          @painter.release()
        }
        else => return false
      }
    }
    else => return false
  } catch violation {
    @notice = "Refused: {violation}"
    return true
  }

  @notice = if adjusted.is_empty() {
    ""
  } else {
    "Adjusted {adjusted.size.with_noun("slot", "slots")} to fit the minimum lengths"
  }

  true
}

// Labels every third hour, from the day's first whole one. Midnight is 24 only where it ends the
// day.
fn draw_hours(edit frame: tui.Frame, day_start: ClockMinute) {
  for hour in day_start.ceil_div(60)..=day_start / 60 + 24 by 3 {
    slot = (hour * 60 - day_start) / rules.slot_minutes
    label = if day_start == 0 { hour } else { hour % 24 }
    frame.put(grid_left + slot, 0, "{label}", tui.Style { dim: true })
  }
}

fn draw_grid(edit frame: tui.Frame, painter: Painter, preview: Preview) {
  draw_hours(edit frame, painter.rules.day_start)

  block = painter.block()
  for line, day in painter.rules.columns() {
    frame.put(0, grid_top + line, day.short_name, tui.Style {})
    for slot, paint in preview.week.day(day) {
      cell = Cell { day, slot }
      mark = if paint is some(name) {
        name.first_bytes(1)
      } else if painter.rules.is_blocked(cell) {
        "x"
      } else {
        "·"
      }

      frame.put(grid_left + slot, grid_top + line, mark, tui.Style {
        color: if paint == "warm" { :yellow } else if paint == "eco" { :green } else { :usual },
        dim: paint is none,
        underline: preview.adjusted.has(cell),
        reverse: cell == painter.cursor or (block is some(covered) and covered.has(cell)),
      })
    }
  }
}

fn view(edit app: App) {
  ui.on_event(event => app.handle(event))
  if ui.is_pressed(:char('q')) { ui.quit() }

  preview = app.painter.preview()
  ui.canvas(height: :fixed(9), draw: (edit frame) => draw_grid(edit frame, app.painter, preview))
  ui.label("Drag, or use Space and the arrows. Esc cancels.")
  ui.label("Tab: paint ({app.painter.brush.name})   c, v: copy a day   f: fill   q: quit")
  notice = if preview.violation is some(violation) {
    "Not allowed: {violation}"
  } else {
    app.notice
  }

  ui.label(notice, style: tui.Style { color: :red })
  for line in app.painter.summary().lines() { ui.text(line) }
}

// Returns none unless the text is HH:MM, and a slot begins then.
fn rules_starting_at(text: Str) -> Rules? {
  if text.size != "HH:MM".size { return none }

  start = try time.TimeOfDay.parse(text)
  rules.with_day_start(start.hour * 60 + start.minute)
}

fn main() -> u8 {
  given = match Env.args() {
    [] => some(rules)
    [day_start] => rules_starting_at(day_start)
    else => none
  }

  chosen = given else {
    Log.line(
      "usage: demo [HH:MM]. The day start has to be before 24:00, and on a boundary of the {rules.slot_minutes}-minute slots, such as 06:00."
    )
    return 2
  }

  var app = App { painter: Painter.new(chosen) }
  _ = terminal.full_screen(2s, screen => with screen_io.ScreenIo = screen.io() {
    ui.run(edit app, (edit draft, edit provider) => with ui.View = edit provider {
      view(edit draft)
    })
  })

  for line in app.painter.summary().lines() { Console.print(line) }
  0
}
