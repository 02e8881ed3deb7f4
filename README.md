# weekpaint

This package lets someone paint repeating weekly hours with drags or keys, as for a thermostat, opening hours or a meeting poll. You set the rules, pass in the user's input and draw the grid. The package keeps the week within your rules, and gives you a compact summary to show or save. It does no input or output itself.

Add it with `stet add PATH/TO/weekpaint local/weekpaint`.

## How painting works
The week is a grid of seven days, each cut into equal *slots*. A *cell* is one slot of one day, and is either empty or holds a *paint*, such as "warm".

A *stroke* is one drag, and covers the rectangle from the cell that was pressed to the cursor. If that first cell already has the chosen paint, the stroke erases every kind of paint, and otherwise it paints. It passes over any times that you've *blocked*. The other two edits copy a day and fill the week's empty time.

A *run* is an unbroken stretch of one paint, even across midnight or the week's end. A paint can have a minimum length, though an empty gap has none, and a run that's too short is a *sliver*. By default, a stroke's own sliver grows until it's long enough, and any other is erased. The cells that this changes are reported as *adjusted*. An edit that would still break a rule is refused as a whole, with a `Violation` that you can show to the user.

## Painting and saving a week
```stet
import json
import local/weekpaint { BlockedTime, Cell, Day, Paint, Painter, Rules, Summary }

fn main() {
  // Set the rules. The first paint is the chosen one at the start.
  rules = Rules {
    slot_minutes: 30,
    paints: [Paint { name: "warm", min_minutes: 60 }, Paint { name: "eco" }],
    blocked: [BlockedTime { days: Day.all, start: 2 * 60, end: 4 * 60 }],
    max_daily_changes: 6,
  }

  // Pass in a drag, which starts at 06:30, goes too far and comes back.
  var painter = Painter.new(rules)
  painter.press(Cell { day: :monday, slot: 13 })
  painter.drag(Cell { day: :sunday, slot: 30 })
  painter.drag(Cell { day: :friday, slot: 16 })

  // Draw the preview. A real program does this after each move.
  preview = painter.preview()
  for day in rules.columns() {
    marks = preview.week.day(day).map(paint => if paint is none { "." } else { "#" })
    Console.print("{day.short_name} {marks.join("")}")
  }

  // Keep the stroke, and give Sunday the same hours.
  _ = painter.release() catch violation { Console.print("Refused: {violation}") }
  _ = painter.copy_day(:monday, [:sunday]) catch violation { Console.print("Refused: {violation}") }

  // Save the week, and open it again.
  saved = json.encode(painter.summary())
  reopened = Painter.open(rules, Summary.from_json(saved))
  for line in reopened.summary().lines() { Console.print(line) }
}
```
It prints the preview, and then the week that it opened.
```text
Mon .............####...............................
Tue .............####...............................
Wed .............####...............................
Thu .............####...............................
Fri .............####...............................
Sat ................................................
Sun ................................................
Mon-Fri, Sun: 06:30-08:30 warm
```
A preview shows what a release would do. It has the `week` to draw, the `adjusted` cells, and any `violation` that would refuse the stroke. To find the cell under a pointer, even one that has left the grid, call `rules.nearest_cell(column, row)`.

demo/main.stet is a whole editor for the terminal. Build it with `stet build demo/main.stet -o tmp/demo`, and run tmp/demo, or `tmp/demo 06:00` for days that start then.

## What's proved, and what's only tested
What's proved holds with any rules, and after any calls. The claims are on the functions in src/, and the laws that follow from them are in src/laws/.

**Rules.** It's proved that a painter has the rules that it was given, and that no call changes them. No call or preview changes a blocked slot. A slot is blocked exactly when it holds a blocked time, whenever the day starts. Minimum lengths and the limit on changes are checked on every edit and when a week is opened. It's proved that this check is exact, and that no week is kept without passing it.

**Edits.** It's proved that a stroke, a copy or a fill keeps exactly its preview, or else fails with the preview's violation and leaves the week alone. One that keeps the limits is accepted as it was drawn, and one that's only over the limit on changes is refused and never trimmed. The adjusted cells are just those that differ from the drawing, each listed once, in order from Monday. These are proved too:
- A stroke's first cell decides whether it paints or erases. One that wanders ends like one that went straight to its last cell, and nothing of it is kept before its release.
- A copy never changes its source day.
- A fill that succeeds paints each empty slot that isn't blocked, unless that would make a sliver. No fill changes a painted slot. It leaves the cursor, the chosen paint, the marked day and any stroke alone. Filling a full week succeeds and changes nothing, and a second fill straight after the first changes nothing either.
- Each key makes the move or edit that it stands for. A stroke that's made with keys ends like a dragged one, and `:cancel` leaves nothing of it.

**Slivers.** It's proved that only a sliver gets a cell adjusted, and that each one grows, gives way or is erased as the table under [Slivers](#slivers) says. Erasing spares blocked slots and a copy's source day. A sliver only grows into cells that are less than its minimum length away. Beyond a stroke's rectangle or a copy's target days, a cell only changes if it's within the minimum length of the paint that it had, plus that of a paint that grows.

Three things are only tested: which side a sliver grows on, that it stops as soon as it's long enough, and that with `:grow` or `:drop` nothing but blocked paint gets a stroke refused over a sliver. For those, weekpaint.tests compares the package with a plain model after every call of generated sessions, with slots from half an hour to a day.

**Saving and opening.** It's proved that a summary expands back to exactly the painted week, and reads back from its JSON. Each day is in one group, and two days share one exactly when they match. A group's spans are in order, and no two could be one. If a summary opens, each minute of the calendar week has just the paint that was saved, whatever the two day starts and slot sizes. `from_json` accepts just the files that `json.decode` does, and reads them the same.

It's only tested what the JSON and the lines say, what order the groups are in, and that a summary reads back from inside your own JSON.

**Times.** It's proved that `cell_holding` and `start_of` find the right cell and time, and that `with_day_start` accepts exactly the valid day starts.

**Errors.** It's proved that a `Violation` or a `SummaryError` names a real fault, and that `open` reports an unknown paint before any other fault, unless its group has no days. It's only tested how errors are worded, including their clock times, and which unknown paint or bad saved span is named.

**Panics.** It's proved that every call ends, and that none panics unless it runs out of memory or is given an invalid value, such as a cell past the day's end. It's only tested that the checks [listed below](#if-your-program-mustnt-panic) are enough for an importer.

**Speed and memory.** These are only tested. With a slot for every minute, test/largest.stet previews a stroke over the whole week in a millisecond or two. `open` refuses a long, unknown name without filling memory. But it takes time for each slot of each span, so limit the size of a summary from outside. With one-minute slots, a megabyte of repeated spans takes about 4 seconds.

## Reference
### Rules
| Field | What it says |
|-|-|
| `slot_minutes` | This is the length of a slot, which has to divide 24 hours. |
| `paints` | Each has its own `name`, and the `min_minutes` that a run of it has to last. There has to be at least one. |
| `blocked` | These times can't be changed. Each has calendar `days`, and a `start` and an `end` in minutes from midnight, which are 0 and 1440 by default. The `start` has to be less than 1440 and differ from the `end`. If it's the later one, the time goes on into the next day. A slot is blocked if any part of it is. |
| `max_daily_changes` | This limits how often a day may switch between paints, or between paint and empty. A change at the day start belongs to the day that starts then. There's no limit by default. |
| `slivers` | This says what happens to a run that an edit leaves too short. |
| `first_day` | This is the grid's first column, which is Monday by default. |
| `day_start` | Each day of the grid starts this many minutes after midnight. It's 0 by default, and has to be less than 1440 and on a slot boundary. |

A value that its field can't hold panics, so check settings from outside first, as the last section shows.

### Slivers
| `slivers` | A stroke's own paint is too short | A stroke cuts a run too short, or a copy makes one | A gap is too short to fill |
|-|-|-|-|
| `:grow` (the default) | It grows to its minimum. If blocked slots leave it no room, it gives way. | That run is erased. | It stays empty. |
| `:drop` | It gives way to what was there before. | That run is erased. | It stays empty. |
| `:refuse` | The stroke is refused. | The edit is refused. | The fill is refused. |

### Overnight hours
A *grid day* lasts 24 hours from `day_start`, and is named for the calendar day on which it starts. With `day_start: 6 * 60`, slot 0 begins at 06:00, and Sunday runs into Monday morning. A bar's week is then one stroke, and the one line `Mon-Sat: 18:00-02:00 open`.

Cells, edits, keys, a summary's groups and `:too_many_changes` use grid days. Blocked times and `:too_short` use calendar days and clock times. A summary splits runs at the day start. Its lines give clock times, and mark a span that begins on the next calendar day, as in `Sun: 22:00-01:00 open, 02:00-04:00 open (next day)`.

### Calls
| Call | What it does |
|-|-|
| `Painter.new(rules)`, `Painter.open(rules, summary)` | These start with an empty week, or a saved one. |
| `choose(name)` | It chooses the paint. |
| `press(cell)`, `drag(cell)` | These start a stroke, and move the cursor. |
| `block()`, `preview()` | These return the stroke's rectangle, and what a release would do. |
| `release()`, `cancel()` | These keep the stroke, or drop it. |
| `copy_day(source, targets)` | It makes other days match one. `preview_copy` shows the result first. |
| `fill()` | It gives the chosen paint to the week's empty time, once, so time that's erased later stays empty. `preview_fill` shows the result first. |
| `press_key(key)` | It does the same jobs from the keyboard. Bind your keys to `:earlier`, `:later`, `:previous_day`, `:next_day`, `:day_start`, `:day_end`, `:toggle` (which starts or releases a stroke), `:cancel`, `:next_paint`, `:copy_day` (which marks the cursor's day), `:paste_day` and `:fill`. |
| `summary()` | It returns the `day_start`, and `groups` of matching `days` with their `spans`. Its `lines()` are for people, and its `expand(slot_minutes)` returns the week with that day start. |
| `week.get(cell)`, `week.day(day)`, `week.changes_on(day)` | These read `painter.week`, or a preview's. A slot is a paint's name, or none. |
| `week.cell_holding(time)`, `week.start_of(cell)` | These convert between a cell and a `CalendarTime { day, minute }`. |
| `rules.columns()`, `rules.is_blocked(cell)` | These give the days in the grid's order, and say whether a cell is blocked. |

`release`, `copy_day`, `fill` and `press_key` return the adjusted cells, or fail with a `Violation`. A Painter is an ordinary value, so for undo, keep a copy from before the edit, and call its `cancel()` in case a stroke was under way.

### Saved weeks
JSON is the only saved form. This is the bar's week.
```json
{"day_start":360,"groups":[
  {"days":["monday","tuesday","wednesday","thursday","friday","saturday"],
   "spans":[{"start":1080,"end":1560,"paint":"open"}]},
  {"days":["sunday"],"spans":[]}]}
```
`day_start` is from 0 to 1439, and is left out if it's 0. A span lasts from `start` up to `end` on each of its group's days. Both count from that calendar day's midnight, so don't add `day_start` to them. From 1440 on they're on the next day, so Saturday's 1560 is Sunday 02:00, and Sunday's is Monday 02:00.

Each span has to be within `day_start` to `day_start + 1440`, and end after it starts. Building a `Summary` that breaks this panics, so change one with `Summary { ..saved, groups }`, which keeps its day start. `Summary.from_json` fails with a `json.Error` that names the first bad span, and its `start` before its `end`. It says, for example, `"groups[0].spans[1].end": must be 0 to 1440`, or for a backward or empty span within its day, `"groups[0].spans[0]": must end after it starts`.

`Painter.open` fails if the week has an unknown paint, or breaks a limit by the new grid days. Like `expand`, it also fails if a day is in two groups, two paints overlap, or a span starts or ends inside a slot. If the saved day start is inside a slot, the error's `misfit_day_start()` returns it. Use `open` and not `expand` for a summary from outside, since it checks the names before they're copied into slots.

A summary can also go inside your own JSON as a field, flattened, or as a case with or without a tag, though `json.decode` gives vaguer reasons. If you've recorded a saved type that holds one, or holds `Rules`, you may have to run `stet accept` once after an update, and confirm that it's read the same, which it is.

### If your program mustn't panic
A program that says `must not panic` needs no check for values that it writes out, as the example does. Nor does it need one to read a painter's own cells from its week or a preview's. Those are the cursor, a stroke's first cell, its block, adjusted cells, and what `painter.rules.nearest_cell` and `week.cell_holding` return.

These are all the checks that it needs for values that it doesn't know, and test/importer.stet makes each one. The `of` calls and `with_day_start` return none for a bad value.

| To | Check first |
|-|-|
| Use a number as a slot size, a paint's minimum, or a blocked time's `start` or `end` | `SlotMinutes.of(n)`, `RunMinutes.of(n)` or `Minute.of(n)` |
| Use a number as a `CalendarTime`'s minute or the day start of a summary or a week, or as a span's `start` or `end` | `ClockMinute.of(n)` or `DayMinute.of(n)` |
| Use a number as a slot, the limit on changes, or the days for `Day.plus` | `Size.of(n)` |
| Use one kind of minute as a narrower one, such as a span's `end`, which may be past 1440, as a `Minute` | `Minute.of(n)` or `ClockMinute.of(n)` |
| Use a list as the rules' paints | `Paints.of(list)` |
| Set the rules' day start | `rules.with_day_start(n)` |
| Change the rules' `slot_minutes`, or give `Week.empty` a day start | `day_start % slot_minutes == 0` |
| Build a `BlockedTime` | `start != end and start < 1440` |
| Build a `Span` | `start < end` |
| Build a `Summary`, or change its day start | `span.is_in_day(day_start)`, for each span |
| Use any other cell in `press`, `drag`, `get`, `start_of` or `is_blocked`, as an index of `week.day(day)`, or in a `Preview` that you build. That includes one from another painter, or one that was stored or passed apart from its own | `week.has(cell)` |
