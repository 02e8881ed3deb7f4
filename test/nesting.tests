// A summary that a program saves inside JSON of its own.

import format
import json { Json }
import weekpaint { Summary }

type Schedule = off | weekly(Summary)
Schedule is Json { tag = :member("kind") }

data Room is Json { name: Text, week: format.Flat<Summary> }

type Choice = named(Text) | weekly(Summary)
Choice is Json { tag = :untagged }

const night = `"day_start":360,"groups":[{"days":["monday"],"spans":[{"start":1080,"end":1560,"paint":"warm"}]}]`

fn as_schedule(members: Str) -> Text { `{"kind":"weekly",` + members + "}" }

fn as_room(members: Str) -> Text { `{"name":"bar",` + members + "}" }

fn as_choice(members: Str) -> Text { `{` + members + "}" }

test "a summary is read from beside a tag, and written back exactly" {
  schedule = json.decode<Schedule>(as_schedule(night))
  expect schedule is :weekly(week) and week.lines() == ["Mon: 18:00-02:00 warm"]
  expect json.encode(schedule) == as_schedule(night)
}

test "a flattened summary is read, and written back exactly" {
  room = json.decode<Room>(as_room(night))
  expect room.week.value.lines() == ["Mon: 18:00-02:00 warm"]
  expect json.encode(room) == as_room(night)
}

test "a summary is read from a choice with no tag, and written back exactly" {
  choice = json.decode<Choice>(as_choice(night))
  expect choice is :weekly(week) and week.lines() == ["Mon: 18:00-02:00 warm"]
  expect json.encode(choice) == as_choice(night)
}

test "a span that's outside its day is refused wherever its summary is" {
  too_long = night.replace("1560", "1830")
  expect json.decode<Schedule>(as_schedule(too_long)) fails json.Error { .. }
  expect json.decode<Room>(as_room(too_long)) fails json.Error { .. }
  expect json.decode<Choice>(as_choice(too_long)) fails json.Error { .. }
}

data Saved is Json { schedule: Schedule, room: Room, choice: Choice, plain: Summary }

test "any summary is written with the same members wherever it is, and reads back" (week: Summary) {
  members = json.encode(week).trim_prefix(`{`).trim_suffix(`}`)
  saved = Saved {
    schedule: :weekly(week),
    room: Room { name: "bar", week: format.Flat(week) },
    choice: :weekly(week),
    plain: week,
  }

  expect json.encode(saved.schedule) == as_schedule(members)
  expect json.encode(saved.room) == as_room(members)
  expect json.encode(saved.choice) == as_choice(members)
  expect json.decode_strict<Saved>(json.encode(saved)) == saved
}
