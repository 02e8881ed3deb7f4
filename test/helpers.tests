// What the tests in this folder share. They use the package as an importer does, and each file has
// one subject. A module's own functions are tested beside it, in src/.

import json
import weekpaint { Cell, Day, Key, Paint, Painter, Rules, Summary }
import ../src/pictures { week_of }

// A day is four letters of a picture.
pub const four_slots = Rules {
  slot_minutes: 360,
  paints: [Paint { name: "a" }, Paint { name: "b" }],
}

pub const two_slot_runs = Rules { ..four_slots, paints: [Paint { name: "a", min_minutes: 720 }] }

pub const thermostat = Rules {
  slot_minutes: 30,
  paints: [Paint { name: "warm" }, Paint { name: "eco" }],
}

pub const thermostat_with_minimums = Rules {
  ..thermostat,
  paints: [Paint { name: "warm", min_minutes: 60 }, Paint { name: "eco", min_minutes: 90 }],
}

pub fn open(rules: Rules, picture: Str) -> Painter {
  Painter.open(rules, Summary.of(week_of(picture)))
}

pub fn at(day: Day, slot: Size) -> Cell { Cell { day, slot } }

pub fn draw(edit painter: Painter, first: Cell, last: Cell) {
  painter.press(first)
  painter.drag(last)
  _ = painter.release()
}

pub fn type_keys(edit painter: Painter, keys: [Key]) {
  for key in keys { _ = painter.press_key(key) }
}

pub fn through_json(painter: Painter) -> Summary {
  json.decode<Summary>(json.encode(painter.summary()))
}

// Returns the week's lines, or the reason that it doesn't open.
pub fn opened(rules: Rules, saved: Summary) -> Text {
  Painter.open(rules, saved).summary().lines().join("; ") catch error { "{error}" }
}
