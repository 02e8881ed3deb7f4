import tasks
import ../test/helpers { four_slots, open }
import ./spans { Span }

test "a saved week has to fit the slots and keep the rules" {
  expect open(four_slots, "c...") fails Violation.unknown_paint("c")
  expect open(four_slots, "a.......") fails SummaryError.misfit(:monday, _)
  expect open(four_slots, "a....... c.......") fails Violation.unknown_paint("c")
}

// Opening a week of one-minute slots takes about 1 MB.
const small_memory = tasks.Limits { memory: 16 << 20 }

test "a long name that no paint has is refused without filling memory" {
  name = "x".repeat(50_000)
  saved = Summary {
    groups: [Group { days: Day.all, spans: [Span { start: 0, end: 1440, paint: name }] }],
  }

  rules = Rules { ..four_slots, slot_minutes: 1 }
  expect tasks.isolated(
    limits: small_memory,
    () => Painter.open(rules, saved),
  ) fails Violation.unknown_paint(name)
}

type Hour = Int where 0 <= it < 24
type SavedPaint = a | b | unknown
data SavedSpan { first: Hour, last: Hour, paint: SavedPaint }
data SavedGroup { days: List<Day>, spans: List<SavedSpan> } where spans.size <= 4
type SavedGroups = List<SavedGroup> where it.size <= 4

fn summary_of(groups: [SavedGroup], unknown_name: Str) -> Summary {
  Summary {
    groups: groups.map(group => Group {
      days: group.days,
      spans: group.spans.map(span => Span {
        start: min(span.first, span.last) * 60,
        end: max(span.first, span.last) * 60 + 60,
        paint: if span.paint is :unknown { unknown_name } else { span.paint.name },
      }),
    }),
  }
}

fn opened_week(rules: Rules, saved: Summary) -> Week? {
  Painter.open(rules, saved).week catch _ { none }
}

test "any saved week is opened or refused in little memory, however long its names" (
  groups: SavedGroups,
) {
  rules = Rules { ..four_slots, slot_minutes: 1 }
  saved = summary_of(groups, "x".repeat(100_000))
  expect tasks.isolated(limits: small_memory, () => opened_week(rules, saved))
    == opened_week(rules, summary_of(groups, "x"))
}
