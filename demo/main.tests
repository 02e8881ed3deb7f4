import server/scenarios { becomes_true, run_command, start_command }

fn screen(edit session: ui.Session, edit app: App) -> Text {
  session.render((edit provider) => with ui.View = edit provider { view(edit app) }).text()
}

fn mouse(act: tui.MouseAction, slot: Int, line: Int) -> tui.Event {
  :mouse(tui.MouseEvent { act, column: grid_left + slot, row: grid_top + line, mods: :plain })
}

test "a drag paints, and keys add another paint and copy the day" {
  var app = App { painter: Painter.new(rules) }, session = ui.Session.new((80, 24))
  _ = screen(edit session, edit app)
  for event in [
    mouse(:press(:left), 13, 0),
    mouse(:drag(:left), 70, 12),
    mouse(:drag(:left), 16, 4),
    mouse(:release(:left), 16, 4),
  ] {
    session.send_event(event)
  }

  expect screen(edit session, edit app).contains("Mon-Fri: 06:30-08:30 warm")

  session.send_keys("\t\u{1b}[C  ")
  expect screen(edit session, edit app).contains("Adjusted 2 slots")

  session.send_keys("c\u{1b}[Bv")
  shown = screen(edit session, edit app)
  expect shown.contains("Fri-Sat: 06:30-08:30 warm, 08:30-10:00 eco")
  expect shown.contains("Sat ····xxxx·····wwwweee····")
}

test "a stroke that breaks a rule is flagged before it's released, and then refused" {
  var app = App { painter: Painter.new(rules) }, session = ui.Session.new((80, 24))
  _ = screen(edit session, edit app)
  for slot in [10, 20, 30] {
    session.send_event(mouse(:press(:left), slot, 0))
    session.send_event(mouse(:release(:left), slot, 0))
  }

  session.send_event(mouse(:press(:left), 40, 0))
  expect screen(edit session, edit app).contains("Not allowed: Mon would have more than 6 changes")
  session.send_event(mouse(:release(:left), 40, 0))
  expect screen(edit session, edit app).contains("Refused: Mon would have more than 6 changes")
}

test "f fills the rest of the week, around the blocked time" {
  var app = App { painter: Painter.new(rules) }, session = ui.Session.new((80, 24))
  expect screen(edit session, edit app).contains("f: fill")
  session.send_event(mouse(:press(:left), 1, 0))
  session.send_event(mouse(:release(:left), 1, 0))
  session.send_keys("\tf")

  // Monday's first slot joins Sunday's run, but the one before 02:00 is too short for eco.
  shown = screen(edit session, edit app)
  expect shown.contains("Mon eww·xxxx{"e".repeat(40)}") and shown.contains("Adjusted 1 slot ")
  expect shown.contains("Tue-Sun: 00:00-02:00 eco, 04:00-24:00 eco")
}

// Returns the app once it has been sent these events.
fn after(events: [tui.Event]) -> App {
  var app = App { painter: Painter.new(rules) }, session = ui.Session.new((80, 24))
  _ = screen(edit session, edit app)
  for event in events { session.send_event(event) }
  _ = screen(edit session, edit app)
  app
}

const space: tui.Event = :key(:char(' '), :plain)

test "a stroke can still shrink after another button is clicked" {
  app = after([
    mouse(:press(:left), 13, 0),
    mouse(:drag(:left), 30, 6),
    mouse(:press(:right), 30, 6),
    mouse(:release(:right), 30, 6),
    mouse(:drag(:left), 16, 0),
    mouse(:release(:left), 16, 0),
  ])

  expect app.painter.summary().lines() == ["Mon: 06:30-08:30 warm"]
}

test "a drag outside the grid doesn't stretch or keep a typed stroke" {
  app = after([
    space,
    mouse(:press(:left), 60, 9),
    mouse(:drag(:left), 61, 9),
    mouse(:release(:left), 61, 9),
  ])

  expect app.painter.summary().lines() == []
  expect app.painter == after([space]).painter
}

test "a release that names no button ends a drag" {
  app = after([mouse(:press(:left), 13, 0), mouse(:release(none), 13, 0)])
  expect app.painter.summary().lines() == ["Mon: 06:30-07:30 warm"]
}

type Slot = Int where 0 <= it < 48
type Line = Int where 0 <= it < 7
type Outside = right_of_grid | below_grid | on_day_name | on_hours
type TypedKey = space | right | down | escape

// A click or a drag with a button that doesn't paint.
data OtherButton { is_middle: Bool, slot: Slot, line: Line }

type Gesture =
  | key(TypedKey)
  | stroke(first: (Slot, Line), detour: (Slot, Line), during: OtherButton?, last: (Slot, Line))
  | other_button(OtherButton)
  | drag_from(Outside, to: (Slot, Line))

type Gestures = List<Gesture> where it.size <= 6

table event_of(key: TypedKey) -> tui.Event {
  :space  => space
  :right  => :key(:right, :plain)
  :down   => :key(:down, :plain)
  :escape => :key(:escape, :plain)
}

table place_of(outside: Outside) -> (Int, Int) {
  :right_of_grid => (48, 3)
  :below_grid    => (20, 7)
  :on_day_name   => (-1, 3)
  :on_hours      => (20, -1)
}

fn OtherButton.events(self) -> List<tui.Event> {
  button: tui.Button = if @is_middle { :middle } else { :right }
  acts: List<tui.MouseAction> = [:press(button), :drag(button), :release(button)]
  acts.map(act => mouse(act, @slot, @line))
}

fn left_drag(first: (Int, Int), to: (Int, Int)) -> List<tui.Event> {
  [mouse(:press(:left), first.0, first.1), mouse(:drag(:left), to.0, to.1)]
}

fn let_go_at(last: (Int, Int)) -> List<tui.Event> {
  [mouse(:drag(:left), last.0, last.1), mouse(:release(:left), last.0, last.1)]
}

fn Gesture.events(self, has_strays: Bool) -> List<tui.Event> {
  match self {
    :key(key) => [event_of(key)]
    :stroke(first, detour, during, last) => {
      strays: List<tui.Event> = if has_strays and during is some(other) {
        other.events()
      } else {
        []
      }

      left_drag(first, detour) + strays + let_go_at(last)
    }
    :other_button(other) if has_strays => other.events()
    :drag_from(outside, to) if has_strays => left_drag(place_of(outside), to) + let_go_at(to)
    :other_button(_) | :drag_from(_, _) => []
  }
}

test "other buttons, and drags that start outside the grid, change nothing" (gestures: Gestures) {
  expect after(gestures.flat_map(gesture => gesture.events(has_strays: true))).painter
    == after(gestures.flat_map(gesture => gesture.events(has_strays: false))).painter
}

fn lines_from(day_start: Str) -> List<Text> {
  var app = App { painter: Painter.new(rules_starting_at(day_start) else panic("a bad day start")) }
  var session = ui.Session.new((80, 24))
  screen(edit session, edit app).lines().map(line => copy line.trim_end())
}

fn hours_from(day_start: Str) -> Text { lines_from(day_start)[0] }

test hours_from {
  "00:00" => "    0     3     6     9     12    15    18    21    24"
  "06:00" => "    6     9     12    15    18    21    0     3     6"
  "06:30" => "     7     10    13    16    19    22    1     4"
  "23:30" => "     0     3     6     9     12    15    18    21"
}

test "the blocked times are drawn under their hours" {
  expect lines_from("06:00")[1] == "Mon {"·".repeat(40)}xxxx····"
}

test "the day starts when the command line says, or at midnight" with scenarios {
  (arguments, line) = each(("", "Mon: 00:00-01:00 warm"), ("23:30", "Mon: 23:30-00:30 warm"))
  scenarios.run(main, autostart: false, () => {
    demo = start_command(arguments, has_terminal: true)
    expect becomes_true(1s, () => demo.terminal_output().contains("Mon"))
    demo.type_text("  q")
    expect demo.wait_for_exit(1s) == 0
    expect demo.terminal_output().contains(line)
  })
}

test "a bad day start is refused with a message" with scenarios {
  arguments = each("06:15", "24:00", "05:60", "06:00:30", "-1:00", "six", "06:00 07:00")
  scenarios.run(main, autostart: false, () => {
    refused = run_command(arguments)
    expect refused.exit_code == 2 and refused.stdout.is_empty()
    expect refused.stderr.contains("The day start has to be before 24:00")
  })
}
