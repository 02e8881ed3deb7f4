// What someone is told about a saved week that can't be read.

import json { Json }
import weekpaint { ClockMinute, Group, Span, Summary }

fn reason(saved: Str) -> Text {
  _ = Summary.from_json(saved) catch error { return "{error}" }
  "none"
}

// Saves warm spans on Monday, from times such as "360 480, 600 720". The day start comes last.
fn monday(times: Str, day_start: Int) -> Text {
  spans = times.split_text(", ").map(pair => {
    (start, end) = pair.cut(' ')
    "\{\"start\":{start},\"end\":{end else panic("a span has no end")},\"paint\":\"warm\"}"
  })

  last = if day_start == 0 { "" } else { ",\"day_start\":{day_start}" }
  "\{\"groups\":[\{\"days\":[\"monday\"],\"spans\":[{spans.join(",")}]}]{last}}"
}

fn reason_for(times: Str, day_start: Int) -> Text { reason(monday(times, day_start)) }

test reason_for {
  "360 480, 600 3000", 0    => `"groups[0].spans[1].end": must be 0 to 1440`
  "360 480, 600 3000", 360  => `"groups[0].spans[1].end": must be 360 to 1800`
  "1380 1441, 600 3000", 0  => `"groups[0].spans[0].end": must be 0 to 1440`
  "-30 3000", 0             => `"groups[0].spans[0].start": must be 0 to 1440`
  "1320 360", 0             => `"groups[0].spans[0]": must end after it starts`
  "600 600", 0              => `"groups[0].spans[0]": must end after it starts`
  "600 720, 1380 1441", 0   => `"groups[0].spans[1].end": must be 0 to 1440`
  "600 720, 1380 2880", 0   => `"groups[0].spans[1].end": must be 0 to 1440`
  "600 720, 1380 1441", 660 => `"groups[0].spans[0].start": must be 660 to 2100`
  "600 720, 1380 1441", 600 => "none"
}

const past_midnight = monday("600 720, 1380 1441", 0)

test "the day start may come before the spans" {
  expect reason(`{"day_start":660,` + past_midnight.trim_prefix(`{`))
    == `"groups[0].spans[0].start": must be 660 to 2100`
}

test "a bad span is refused even in a group with no days" {
  expect reason(past_midnight.replace(`"monday"`, ""))
    == `"groups[0].spans[1].end": must be 0 to 1440`
}

test "a member isn't mistaken for one of the same name elsewhere" {
  saved = `{"note":{"groups":[]},`
    + `"groups":[{"end":1,"spans":[{"end":1501,"spans":[],"paint":"a","start":1500}],"days":[]}]}`
  expect reason(saved) == `"groups[0].spans[0].start": must be 0 to 1440`
}

data SavedRoom is Json { name: Text, week: Summary }

test "in a larger file, the summary with a span outside its day is named" {
  saved = `[{"week":{"groups":[]},"name":"hall"},{"name":"den","week":` + past_midnight + "}]"
  expect json.decode_strict<List<SavedRoom>>(saved) fails json.Error { path: "[1].week", .. }
}

test "a time is judged by its value, however it's written" {
  expect reason_for("360 " + each("3000.0", "3e3", "1e999", `"9007199254740993"`), 0)
    == `"groups[0].spans[0].end": must be 0 to 1440`
  expect reason_for("360.0 480.0, 600.0 600", 0) == `"groups[0].spans[1]": must end after it starts`
}

const good = monday("360 480", 360)

test "any other fault is told as json.decode tells it" {
  (right, wrong) = each(
    ("monday", "mon"),
    ("480", "480.5"),
    ("480", "48e1"),
    ("480", `"480"`),
    ("480", "null"),
    (`"end":480,`, ""),
    (`"end":480,`, `"end":480,"end":510,`),
    (`,"paint":"warm"`, ""),
    (`"spans":[`, `"spans":[7,`),
    (`"spans"`, `"hours"`),
    (`"groups"`, `"week"`),
    (`:360}`, `:1440}`),
    (`:360}`, `:360`),
  )
  saved = good.replace(right, wrong)
  expect reason(saved) == "{json.find_read_error<Summary>(saved) else panic("it was read")}"
}

test "a bad span is reported before a misspelled day" {
  expect reason(monday("600 3000", 0).replace("monday", "mon"))
    == `"groups[0].spans[0].end": must be 0 to 1440`
  expect Summary.from_json(monday("600 720", 0).replace("monday", "mon")) fails json.Error {
    path: "groups[0].days[0]",
    ..,
  }
}

test "a bad span is reported before its missing paint" {
  expect reason(monday("600 3000", 0).replace(`,"paint":"warm"`, ""))
    == `"groups[0].spans[0].end": must be 0 to 1440`
  expect reason(monday("600 720", 0).replace(`,"paint":"warm"`, ""))
    == `"groups[0].spans[0].paint": is needed`
}

test "no range is given from a day start that's in doubt" {
  saved = monday("600 3000", 360)
  expect reason(saved.replace("360", "1440")) == `"day_start": must be 0 to 1439`
  expect Summary.from_json(saved.replace("360", `360,"day_start":0`)) fails json.Error {
    cause: :duplicate_name,
    ..,
  }
}

test "a member that's skipped doesn't hide a bad span" {
  note = each(`{"a":1,"a":2}`, "[".repeat(150) + "]".repeat(150))
  expect reason(monday("600 3000", 360).replace("360", "360,\"note\":{note}"))
    == `"groups[0].spans[0].end": must be 360 to 1800`
}

type Offset = Int where 0 <= it <= 1440

// A time as it might be saved, in its day or any distance from it.
type Time = in_day(Offset) | early(u32) | late(u32) | too_early_for_int | too_late_for_int

fn Time.written(self, day_start: ClockMinute) -> Text {
  match self {
    :in_day(offset) => "{day_start + offset}"
    :early(minutes) => "{day_start - 1 - minutes}"
    :late(minutes) => "{day_start + 1441 + minutes}"
    :too_early_for_int => "-" + "9".repeat(20)
    :too_late_for_int => "9".repeat(400)
  }
}

// Two times seldom make a good span, so a span can also be one that's known to be good.
type SavedSpan = whole_day | between(start: Time, end: Time)
type SavedSpans = List<SavedSpan> where it.size <= 4
type SavedGroups = List<SavedSpans> where it.size <= 4
data SavedWeek { day_start: ClockMinute, groups: SavedGroups, has_members_reversed: Bool }

fn SavedSpan.times(self) -> (Time, Time) {
  match self {
    :whole_day => (:in_day(0), :in_day(1440))
    :between(start, end) => (start, end)
  }
}

fn object(members: [Text], is_reversed: Bool) -> Text {
  "\{{(if is_reversed { members.reversed() } else { copy members }).join(",")}}"
}

fn SavedWeek.object(self, members: [Text]) -> Text { object(members, @has_members_reversed) }

fn SavedWeek.written(self) -> Text {
  groups = @groups.map(group => {
    spans = group.map(span => {
      (start, end) = span.times()
      @object([
        "\"start\":{start.written(@day_start)}",
        "\"end\":{end.written(@day_start)}",
        `"paint":"warm"`,
      ])
    })

    @object([`"days":["monday"]`, "\"spans\":[{spans.join(",")}]"])
  })

  @object(["\"day_start\":{@day_start}", "\"groups\":[{groups.join(",")}]"])
}

fn SavedWeek.range(self) -> Text { "must be {@day_start} to {@day_start + 1440}" }

// Lists the reason for each bad span, in the file's order.
fn SavedWeek.faults(self) -> List<Text> {
  var faults = List<Text>()
  for group_at, group in @groups {
    for span_at, span in group {
      place = "groups[{group_at}].spans[{span_at}]"
      match span.times() {
        (:in_day(start), :in_day(end)) => if end <= start {
          faults.push("\"{place}\": must end after it starts")
        }
        (:in_day(_), _) => faults.push("\"{place}.end\": {@range()}")
        else => faults.push("\"{place}.start\": {@range()}")
      }
    }
  }

  faults
}

test "the first bad span is named, with what's wrong with it" (week: SavedWeek) {
  expect reason(week.written()) == (week.faults().first() else "none")
}

test "json.decode refuses the same weeks, and gives no range but the saved day's" (
  week: SavedWeek,
) {
  error = json.find_read_error<Summary>(week.written())
  expect (error is none) == week.faults().is_empty()
  if error is some(told) {
    expect "{told.reason}" == week.range() or not "{told.reason}".contains(" to ")
  }
}

type Count = Int where 0 <= it <= 3
data JustGroups is Json { groups: List<Group> }

// The weeks above seldom have a long run of good spans. These have one span of any paint and times
// among good ones, and are read exactly if it's good too.
test "a span that's outside its day is picked out wherever it is" (
  day_start: ClockMinute,
  span: Span,
  groups_before: Count,
  spans_before: Count,
  is_day_start_last: Bool,
) {
  whole_day = Span { start: day_start, end: day_start + 1440, paint: "" }
  others = List.filled(spans_before, whole_day)
  groups = List.filled(groups_before, Group { days: [:monday], spans: others })
    + [Group { days: [:sunday], spans: others + [span] + others }]
  members: List<Text> = [
    "\"day_start\":{day_start}",
    json.encode(JustGroups { groups }).trim_prefix(`{`).trim_suffix(`}`),
  ]
  saved = object(members, is_reversed: is_day_start_last)

  (earliest, latest) = (day_start, day_start + 1440)
  wrong = [("start", span.start), ("end", span.end)].filter(
    ((_, time)) => time < earliest or time > latest
  )
  if wrong.first() is some((field, _)) {
    expect reason(saved)
      == "\"groups[{groups_before}].spans[{spans_before}].{field}\": must be {earliest} to {latest}"
  } else {
    expect json.decode<Summary>(saved) == Summary { day_start, groups }
  }
}
