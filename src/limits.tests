import ./pictures { week_of }

const long = Paint { name: "a", min_minutes: 12 * 60 }

const rules = Rules {
  slot_minutes: 6 * 60,
  paints: [long, Paint { name: "b" }],
  max_daily_changes: 2,
}

fn blocked_by(time: BlockedTime) -> Text {
  blocking = Rules { ..rules, blocked: [time] }
  Day.all
    .map(day => {
      List
        .filled_by(4, slot => if blocking.is_blocked(Cell { day, slot }) { "#" } else { "." })
        .join("")
    })
    .join(" ")
}

test blocked_by {
  BlockedTime { days: [:tuesday, :sunday] }              => ".... #### .... .... .... .... ####"
  BlockedTime { days: [:monday], start: 360, end: 720 }  => ".#.. .... .... .... .... .... ...."
  BlockedTime { days: [:monday], start: 359, end: 721 }  => "###. .... .... .... .... .... ...."
  BlockedTime { days: [:sunday], start: 1080, end: 360 } => "#... .... .... .... .... .... ...#"
  BlockedTime { days: [:monday], start: 1080, end: 0 }   => "...# .... .... .... .... .... ...."
  BlockedTime { days: [] }                               => ".... .... .... .... .... .... ...."
}

fn verdict(picture: Str) -> Text {
  if rules.violation(week_of(picture)) is some(violation) { "{violation}" } else { "allowed" }
}

test verdict {
  "a... .b.. .aa. .... .... .... ...a" => "allowed"
  ".... .c.."                          => "there's no paint named c"
  ".... ..a."                          => "a from Tue 12:00 would last less than 720 minutes"
  ".... .... .b.b"                     => "Wed would have more than 2 changes"
  ".b.. .... .... .... .... .... ...b" => "Mon would have more than 2 changes"
}

test "there has to be a paint, and each has its own name" {
  expect Paints.of([]) is none
  expect Paints.of([long, Paint { name: "a" }]) is none
}

test "a pointer outside the grid is on the nearest cell" {
  expect rules.nearest_cell(Int.min_value(), 2) == Cell { day: :monday, slot: 2 }
  expect rules.nearest_cell(7, Int.max_value()) == Cell { day: :sunday, slot: 3 }
  expect Rules { ..rules, first_day: :saturday }.nearest_cell(2, -1)
    == Cell { day: :monday, slot: 0 }
}

test "a day start is less than 24 hours, and on a slot boundary" {
  half_hours = Rules { ..rules, slot_minutes: 30 }
  valid = each(0, 360, 390, 1410)
  expect half_hours.with_day_start(valid) == Rules { ..half_hours, day_start: valid }
  expect half_hours.with_day_start(each(375, 1440, -30, Int.min_value(), Int.max_value())) is none
}

type Name = a | b | c | d | e

test "paints are accepted exactly when there are some, and no two have one name" (
  names: List<Name>,
) {
  expect (Paints.of(names.map(name => Paint { name: name.name })) is not none)
    == (not names.is_empty() and Set.of(names).size == names.size)
}
