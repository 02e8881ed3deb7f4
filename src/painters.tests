import tasks
import ../test/helpers { at, draw, four_slots, open, two_slot_runs }
import ./limits { BlockedTime }
import ./pictures { picture_of, week_of }
import ./spans { Span }

test "a stroke paints the block between its ends, whichever way it goes" {
  (first, last) = each((at(:tuesday, 1), at(:thursday, 2)), (at(:thursday, 1), at(:tuesday, 2)))
  var painter = Painter.new(four_slots)
  if each(true, false) { draw(edit painter, first, last) } else { draw(edit painter, last, first) }
  expect picture_of(painter.week) == ".... .aa. .aa. .aa. .... .... ...."
  expect painter.summary().lines() == ["Tue-Thu: 06:00-18:00 a"]
}

test "a stroke that starts on the chosen paint erases every paint" {
  var painter = open(four_slots, "aa.b")
  draw(edit painter, at(:monday, 1), at(:monday, 3))
  expect painter.week == week_of("a...")
}

test "a stroke that starts on another paint covers it" {
  var painter = open(four_slots, "aa.b")
  painter.choose("b")
  draw(edit painter, at(:monday, 1), at(:monday, 3))
  expect painter.week == week_of("abbb")
  expect painter.choose("c") fails :unknown_paint("c")
}

test "a stroke that shrinks restores the cells that it leaves" {
  var painter = open(four_slots, "..bb a.b.")
  painter.press(at(:monday, 0))
  painter.drag(at(:tuesday, 3))
  expect painter.preview().week == week_of("aaaa aaaa")
  expect painter.block() == Block { days: [:monday, :tuesday], first_slot: 0, last_slot: 3 }
  expect painter.week == week_of("..bb a.b.")

  painter.drag(at(:monday, 2))
  expect painter.preview().week == week_of("aaab a.b.")
  expect painter.release().is_empty()
  expect painter.week == week_of("aaab a.b.") and painter.block() is none
}

test "a canceled stroke leaves nothing" {
  var painter = Painter.new(four_slots)
  painter.press(at(:monday, 0))
  painter.cancel()
  expect painter.release().is_empty()
  expect painter.week == Week.empty(360)
}

test "a grid that starts on Sunday has Monday between Sunday and Tuesday" {
  var painter = Painter.new(Rules { ..four_slots, first_day: :sunday })
  draw(edit painter, at(:sunday, 0), at(:tuesday, 0))
  expect picture_of(painter.week) == "a... a... .... .... .... .... a..."
}

test "a stroke passes over blocked slots, whether they're painted or empty" {
  blocked = BlockedTime { days: [:monday], start: 360, end: 1080 }
  var painter = open(Rules { ..four_slots, blocked: [blocked] }, ".b..")
  draw(edit painter, at(:monday, 1), at(:monday, 3))
  expect painter.week == week_of(".b.a")
  draw(edit painter, at(:monday, 3), at(:monday, 0))
  expect painter.week == week_of(".b..")
}

test "a stroke that makes too many changes is previewed as such, and refused" {
  var painter = open(Rules { ..four_slots, max_daily_changes: 2 }, ".... a...")
  painter.press(at(:monday, 2))
  painter.drag(at(:tuesday, 2))
  expect painter.preview().violation == :too_many_changes(:tuesday, 2)
  expect painter.release() fails :too_many_changes(:tuesday, 2)
  expect painter.week == week_of(".... a...") and painter.stroke is none
}

test "a saved week has to fit the slots and keep the rules" {
  expect open(four_slots, "c...") fails Violation.unknown_paint("c")
  expect open(four_slots, "a.......") fails SummaryError.misfit(:monday, _)
  expect open(four_slots, "a....... c.......") fails Violation.unknown_paint("c")
}

// Opening a week of one-minute slots takes about 1 MB.
const small_memory = tasks.Limits { memory: 16 << 20 }

test "a long name that no paint has is refused without filling memory" {
  name = "x".repeat(50_000)
  saved = Summary {
    groups: [Group { days: Day.all, spans: [Span { start: 0, end: 1440, paint: name }] }],
  }

  rules = Rules { ..four_slots, slot_minutes: 1 }
  expect tasks.isolated(
    limits: small_memory,
    () => Painter.open(rules, saved),
  ) fails Violation.unknown_paint(name)
}

type Hour = Int where 0 <= it < 24
type SavedPaint = a | b | unknown
data SavedSpan { first: Hour, last: Hour, paint: SavedPaint }
data SavedGroup { days: List<Day>, spans: List<SavedSpan> } where spans.size <= 4
type SavedGroups = List<SavedGroup> where it.size <= 4

fn summary_of(groups: [SavedGroup], unknown_name: Str) -> Summary {
  Summary {
    groups: groups.map(group => Group {
      days: group.days,
      spans: group.spans.map(span => Span {
        start: min(span.first, span.last) * 60,
        end: max(span.first, span.last) * 60 + 60,
        paint: if span.paint is :unknown { unknown_name } else { span.paint.name },
      }),
    }),
  }
}

fn opened_week(rules: Rules, saved: Summary) -> Week? {
  Painter.open(rules, saved).week catch _ { none }
}

test "any saved week is opened or refused in little memory, however long its names" (
  groups: SavedGroups,
) {
  rules = Rules { ..four_slots, slot_minutes: 1 }
  saved = summary_of(groups, "x".repeat(100_000))
  expect tasks.isolated(limits: small_memory, () => opened_week(rules, saved))
    == opened_week(rules, summary_of(groups, "x"))
}

test "a copy replaces the target days, apart from their blocked slots" {
  blocked = BlockedTime { days: [:wednesday], start: 0, end: 720 }
  var painter = open(Rules { ..four_slots, blocked: [blocked] }, ".ab. b..b b... bbbb")
  expect painter.preview_copy(:monday, [:tuesday]).week == week_of(".ab. .ab. b... bbbb")
  expect painter.copy_day(:monday, [:monday, :tuesday, :wednesday]).is_empty()
  expect painter.week == week_of(".ab. .ab. b.b. bbbb")
}

test "a copy that breaks a rule on one day changes no day" {
  var painter = open(Rules { ..four_slots, max_daily_changes: 2 }, ".a.. .... ...b")
  expect painter.copy_day(:monday, [:tuesday, :thursday]) fails :too_many_changes(:thursday, 2)
  expect painter.week == week_of(".a.. .... ...b")
}

test "the part of an overnight run that's too short to copy is dropped or refused" {
  var painter = open(two_slot_runs, "aa.a a...")
  expect painter.copy_day(:monday, [:friday]) == [at(:friday, 3)]
  expect painter.week == week_of("aa.a a... .... .... aa..")

  var strict = open(Rules { ..two_slot_runs, slivers: :refuse }, "aa.a a...")
  expect strict.copy_day(:monday, [:friday]) fails :too_short(_, :friday, 1080)
}

test "a copy is refused if it would leave a sliver on its source" {
  var painter = open(two_slot_runs, "...a a...")
  expect painter.copy_day(:monday, [:tuesday]) fails :too_short(_, :monday, 1080)
  expect painter.week == week_of("...a a...")
}

test "a fill passes over blocked slots, whether they're painted or empty" {
  blocked = BlockedTime { days: [:monday], start: 360, end: 1080 }
  var painter = open(Rules { ..four_slots, blocked: [blocked] }, ".b..")
  expect painter.fill().is_empty()
  expect picture_of(painter.week) == "ab.a aaaa aaaa aaaa aaaa aaaa aaaa"
}

const long_and_short = Rules {
  ..four_slots,
  paints: [two_slot_runs.paints[0], Paint { name: "b" }],
}

test "a gap that's too short to fill stays empty, and doesn't grow over other paint" {
  var painter = open(Rules { ..long_and_short, slivers: each(:grow, :drop) }, "b.b. .baa .b..")
  for _ in 0..2 {
    expect painter.fill() == [at(:monday, 1)]
    expect picture_of(painter.week) == "b.ba abaa abaa aaaa aaaa aaaa aaaa"
  }
}

test "a fill that would make a sliver is refused if the rules say to" {
  var painter = open(Rules { ..long_and_short, slivers: :refuse }, "b.b.")
  expect painter.fill() fails :too_short(_, :monday, 360)
  expect painter.week == week_of("b.b.")
}

test "a gap across the week's end is filled as one run" {
  var painter = open(long_and_short, ".bbb bbbb bbbb bbbb bbbb bbbb bbb.")
  expect painter.fill().is_empty()
  expect picture_of(painter.week) == "abbb bbbb bbbb bbbb bbbb bbbb bbba"
}

test "a fill that makes too many changes on one day fills no day" {
  blocked = BlockedTime { days: [:tuesday], start: 720, end: 1080 }
  var painter = open(Rules { ..four_slots, blocked: [blocked], max_daily_changes: 2 }, ".... .b..")
  expect painter.preview_fill().violation == :too_many_changes(:tuesday, 2)
  expect painter.fill() fails :too_many_changes(:tuesday, 2)
  expect painter.week == week_of(".... .b..")
}

fn Painter.type_keys(edit self, keys: [Key]) {
  for key in keys { _ = @press_key(key) }
}

test "keys start, stretch, shrink and release a stroke" {
  var painter = Painter.new(four_slots)
  painter.type_keys([:later, :toggle, :day_end, :next_day, :next_day, :previous_day, :earlier])
  expect painter.week == Week.empty(360)
  painter.type_keys([:toggle])
  expect painter.week == week_of(".aa. .aa.")

  painter.type_keys([:toggle, :day_start, :cancel, :next_paint, :toggle, :toggle])
  expect painter.week == week_of(".aa. baa.")
  painter.type_keys([:next_paint])
  expect painter.brush.name == "a"
}

test "the cursor stops at the grid's edges" {
  var painter = Painter.new(Rules { ..four_slots, first_day: :sunday })
  painter.type_keys([:earlier, :previous_day])
  expect painter.cursor == at(:sunday, 0)
  for _ in 0..9 { painter.type_keys([:later, :next_day]) }
  expect painter.cursor == at(:saturday, 3)
}

test "keys copy a day" {
  var painter = open(four_slots, ".ab. b...")
  painter.type_keys([:paste_day, :copy_day, :next_day, :next_day, :paste_day])
  expect painter.week == week_of(".ab. b... .ab.")
}

test "a key reports what its edit adjusted, or why it was refused" {
  var painter = Painter.new(two_slot_runs)
  painter.type_keys([:toggle])
  expect painter.press_key(:toggle) == [at(:monday, 1)]

  var strict = Painter.new(Rules { ..two_slot_runs, slivers: :refuse })
  strict.type_keys([:toggle])
  expect strict.press_key(:toggle) fails :too_short(_, :monday, 0)
}

test "a stroke keeps its paint when another is chosen before it's released" {
  var painter = Painter.new(four_slots)
  painter.press(at(:monday, 0))
  if each(true, false) { painter.choose("b") } else { painter.type_keys([:next_paint]) }
  painter.type_keys([:later, :toggle, :next_day, :toggle, :toggle])
  expect painter.week == week_of("aa.. .b..")
}

test "a copy during a stroke leaves the stroke out, and under way" {
  var painter = open(four_slots, "...b")
  painter.press(at(:monday, 0))
  _ = painter.copy_day(:monday, [:tuesday])
  expect painter.week == week_of("...b ...b")
  expect painter.preview().week == week_of("a..b ...b")
  painter.cancel()
  expect painter.preview().week == week_of("...b ...b")
}
