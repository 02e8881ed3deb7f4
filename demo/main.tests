fn screen(edit session: ui.Session, edit app: App) -> Text {
  session.render((edit provider) => with ui.View = edit provider { view(edit app) }).text()
}

fn mouse(act: tui.MouseAction, slot: Int, line: Int) -> tui.Event {
  :mouse(tui.MouseEvent { act, column: grid_left + slot, row: grid_top + line, mods: :plain })
}

test "a drag paints, and keys add another paint and copy the day" {
  var app = App { painter: Painter.new(rules) }, session = ui.Session.new((80, 24))
  _ = screen(edit session, edit app)
  for event in [
    mouse(:press(:left), 13, 0),
    mouse(:drag(:left), 70, 12),
    mouse(:drag(:left), 16, 4),
    mouse(:release(:left), 16, 4),
  ] {
    session.send_event(event)
  }

  expect screen(edit session, edit app).contains("Mon-Fri: 06:30-08:30 warm")

  session.send_keys("\t\u{1b}[C  ")
  expect screen(edit session, edit app).contains("Adjusted 2 slots")

  session.send_keys("c\u{1b}[Bv")
  shown = screen(edit session, edit app)
  expect shown.contains("Fri-Sat: 06:30-08:30 warm, 08:30-10:00 eco")
  expect shown.contains("Sat ····xxxx·····wwwweee····")
}

test "a stroke that breaks a rule is flagged before it's released, and then refused" {
  var app = App { painter: Painter.new(rules) }, session = ui.Session.new((80, 24))
  _ = screen(edit session, edit app)
  for slot in [10, 20, 30] {
    session.send_event(mouse(:press(:left), slot, 0))
    session.send_event(mouse(:release(:left), slot, 0))
  }

  session.send_event(mouse(:press(:left), 40, 0))
  expect screen(edit session, edit app).contains("Not allowed: Mon would have more than 6 changes")
  session.send_event(mouse(:release(:left), 40, 0))
  expect screen(edit session, edit app).contains("Refused: Mon would have more than 6 changes")
}

// Returns the app once it has been sent these events.
fn after(events: [tui.Event]) -> App {
  var app = App { painter: Painter.new(rules) }, session = ui.Session.new((80, 24))
  _ = screen(edit session, edit app)
  for event in events {
    session.send_event(event)
    _ = screen(edit session, edit app)
  }

  app
}

const space: tui.Event = :key(:char(' '), :plain)

test "a stroke can still shrink after another button is clicked" {
  app = after([
    mouse(:press(:left), 13, 0),
    mouse(:drag(:left), 30, 6),
    mouse(:press(:right), 30, 6),
    mouse(:release(:right), 30, 6),
    mouse(:drag(:left), 16, 0),
    mouse(:release(:left), 16, 0),
  ])

  expect app.painter.summary().lines() == ["Mon: 06:30-08:30 warm"]
}

test "a drag outside the grid doesn't stretch or keep a typed stroke" {
  app = after([
    space,
    mouse(:press(:left), 60, 9),
    mouse(:drag(:left), 61, 9),
    mouse(:release(:left), 61, 9),
  ])

  expect app.painter.summary().lines() == []
  expect app.painter == after([space]).painter
}
