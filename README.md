# weekpaint

Lets someone paint repeating weekly hours with drags or keys, as for a thermostat, opening hours or a meeting poll. You choose the slot size, the kinds of paint and the limits, pass in the user's input, and draw the grid. The package keeps the week within the limits, and returns it with a compact summary. It does no input or output itself.

Add it with `stet add PATH/TO/weekpaint local/weekpaint`.

```stet
import json
import local/weekpaint { BlockedTime, Cell, Day, Paint, Painter, Rules, Summary }

fn main() {
  rules = Rules {
    slot_minutes: 30,
    paints: [Paint { name: "warm", min_minutes: 60 }, Paint { name: "eco" }],
    blocked: [BlockedTime { days: Day.all, start: 2 * 60, end: 4 * 60 }],
    max_daily_changes: 6,
  }

  var painter = Painter.new(rules)
  painter.press(Cell { day: :monday, slot: 13 })  // 06:30
  painter.drag(Cell { day: :sunday, slot: 30 })   // Draw painter.preview().week after each move.
  painter.drag(Cell { day: :friday, slot: 16 })
  _ = painter.release() catch violation { Console.print("Refused: {violation}") }
  _ = painter.copy_day(:monday, [:sunday]) catch violation { Console.print("Refused: {violation}") }

  saved = json.encode(painter.summary())
  reopened = Painter.open(rules, Summary.from_json(saved))
  for line in reopened.summary().lines() { Console.print(line) }
}
```
That prints `Mon-Fri, Sun: 06:30-08:30 warm`.

demo/main.stet is a whole editor for the terminal, with a mouse and keys. Build it with `stet build demo/main.stet -o tmp/demo`, and run tmp/demo, or `tmp/demo 06:00` for days that start then.

## Rules
| Field | What it says |
|-|-|
| `slot_minutes` | The length of a slot, which has to divide 24 hours. |
| `paints` | Each kind's `name`, and the `min_minutes` that a run of it has to last. A run across midnight, the day start or the week's end is one run. |
| `blocked` | Times that can't be changed, by calendar day and in minutes from midnight, whenever the day starts. One that ends before it starts goes on into the next day. Its `start` has to be less than 1440 and differ from its `end`, so a whole day is 0 to 1440, which is the default. A slot is blocked if any part of it is. |
| `max_daily_changes` | How often a grid day may switch between paints, or between paint and empty. A change exactly at the day start belongs to the day that starts then. There's no limit by default. |
| `slivers` | What happens to a run that an edit leaves too short. See below. |
| `first_day` | The grid's first column. It's Monday by default. |
| `day_start` | When each grid day starts, in minutes from midnight. It's 0 by default, and has to be less than 1440 and on a slot boundary. |

There has to be a paint, and each needs its own name. A value that its field can't hold panics, so check settings from outside first, as with `SlotMinutes.of(n)`, `Paints.of(list)` and `rules.with_day_start(n)`. Each returns none for a bad one.

| `slivers` | A stroke's own paint is too short | A stroke cuts a run too short, or a copy makes one |
|-|-|-|
| `:grow` (the default) | It grows to its minimum. If it has no room, it's dropped. | That run is erased. |
| `:drop` | It gives way to what was there before. | That run is erased. |
| `:refuse` | The edit is refused. | The edit is refused. |

A fill never covers paint, so its slivers can't grow. With `:grow` or `:drop`, a gap that would be too short stays empty and is listed as adjusted. With `:refuse`, the fill is refused.

## Overnight hours
A grid day lasts 24 hours from `day_start`, and is named for the calendar day on which it starts. With `day_start: 6 * 60`, slot 0 begins at 06:00, and Sunday runs into Monday morning. A bar's week is then one stroke, and the one line `Mon-Sat: 18:00-02:00 open`.

Cells, strokes, keys, copies, a summary's groups and `:too_many_changes` use grid days. Blocked times and `:too_short` use calendar days and clock times. A summary splits runs at the day start. Its lines give clock times, and mark a span that begins on the next calendar day, as in `Sun: 22:00-01:00 open, 02:00-04:00 open (next day)`.

## Calls
| Call | What it does |
|-|-|
| `Painter.new(rules)`, `Painter.open(rules, summary)` | Starts with an empty week, or a saved one. If that was saved with another day start, each paint keeps its calendar day and clock time. `open` fails if it has an unknown paint, doesn't fit the slots or breaks a limit by the new grid days. An unknown paint is reported first. If its own day start is inside a slot, the error's `misfit_day_start()` returns that. Use it, and not `expand`, for a summary from outside, since it checks the names before they're copied into slots. |
| `choose(name)` | Chooses the paint. It starts as the first. |
| `press(cell)` | Starts a stroke. It erases if that cell has the chosen paint, and otherwise paints. |
| `drag(cell)` | Moves the cursor, which is the stroke's far corner. |
| `block()` | Returns the rectangle that the stroke covers. |
| `preview()` | Returns the `week` to draw, the cells that were `adjusted` for slivers, and any `violation` that would refuse the stroke. |
| `release()`, `cancel()` | Keeps the stroke, or drops it. |
| `copy_day(source, targets)` | Makes other days match one. `preview_copy` shows the result first. |
| `fill()` | Gives the chosen paint to all of the week's empty time that isn't blocked. It happens once, so time that's erased later stays empty. `preview_fill` shows the result first. |
| `press_key(key)` | Does the same jobs from the keyboard. Bind your keys to `:earlier`, `:later`, `:previous_day`, `:next_day`, `:day_start`, `:day_end`, `:toggle` (start or release a stroke), `:cancel`, `:next_paint`, `:copy_day`, `:paste_day` and `:fill`. |
| `week.get(cell)`, `week.day(day)`, `week.changes_on(day)` | Reads `painter.week`, or a preview's. A slot is a paint's name, or none. |
| `week.cell_holding(time)`, `week.start_of(cell)` | Finds the cell that holds a `CalendarTime { day, minute }`, or the one at which a cell begins. |
| `summary()` | Returns the `day_start`, and `groups` of matching `days`, each with its `spans` of minutes. It can be saved as JSON. Its `lines()` are for people, and `expand(slot_minutes)` returns the week, with that day start. |
| `Summary.from_json(text)` | Reads a saved summary, or fails with a `json.Error` that says where it's wrong and why. |
| `rules.columns()`, `rules.is_blocked(cell)`, `rules.nearest_cell(column, row)` | Helps to draw the grid, and to find the cell for a pointer, even one that has left it. |

`release`, `copy_day`, `fill` and `press_key` return the cells that were adjusted, or fail with a `Violation` that can be shown to the user. Passing a cell whose slot is past the day's end is a bug in the caller, and panics. A Painter is an ordinary value, so for undo, keep a copy from before the edit, and call its `cancel()` in case a stroke was under way.

## The saved form
JSON is the only saved form. Write it with `json.encode(summary)`, and read it with `Summary.from_json`. This is the bar's week.
```json
{"day_start":360,"groups":[
  {"days":["monday","tuesday","wednesday","thursday","friday","saturday"],
   "spans":[{"start":1080,"end":1560,"paint":"open"}]},
  {"days":["sunday"],"spans":[]}]}
```
- `day_start` is in minutes from midnight, from 0 to 1439. It's left out if it's 0.
- A span's paint lasts from `start` up to `end`, on each of its group's `days`. Both are minutes from the midnight that begins that calendar day, so don't add `day_start` to them. From 1440 on, they're on the next calendar day, which after Sunday is Monday. So Saturday's 1560 is Sunday 02:00.
- Each span is within `day_start` to `day_start + 1440`, and ends after it starts. Building a `Summary` that breaks this panics, so change one with `Summary { ..saved, groups }`, which keeps its day start.
- `from_json` names the first bad span in the file, and its `start` before its `end`. A time outside its day is told that day's range, as in `"groups[0].spans[1].end": must be 0 to 1440`. A span that's within its day, but backward or empty, is told `"groups[0].spans[0]": must end after it starts`.
- A summary can also go inside your own JSON: as a field, flattened, or as a case with or without a tag. `json.decode` refuses the same summaries as `from_json`, but its reasons are vaguer.
- If you've recorded a saved type that holds a `Summary`, `stet check` may ask you to confirm once after an update that it's read the same, which it is.

## If your program mustn't panic
A program that says `must not panic` needs no check for values that it writes out, as the example does. Nor does it need one to read a painter's own cells from its week or a preview's. Those are the cursor, a stroke's first cell, its block, adjusted cells, and what `painter.rules.nearest_cell` and `week.cell_holding` return.

These are all the checks that it needs, for values that it doesn't know.

| To | Check first |
|-|-|
| Use a number as a slot size, a paint's minimum, or a blocked time's `start` or `end` | `SlotMinutes.of(n)`, `RunMinutes.of(n)` or `Minute.of(n)` |
| Use a number as a `CalendarTime`'s minute or the day start of a summary or a week, or as a span's `start` or `end` | `ClockMinute.of(n)` or `DayMinute.of(n)` |
| Use a number as a slot, the limit on changes, or the days for `Day.plus` | `Size.of(n)` |
| Use one kind of minute as a narrower one, such as a span's `end`, which may be past 1440, as a `Minute` | `Minute.of(n)` or `ClockMinute.of(n)` |
| Use a list as the rules' paints | `Paints.of(list)` |
| Set the rules' day start | `rules.with_day_start(n)` |
| Change the rules' `slot_minutes`, or give `Week.empty` a day start | `day_start % slot_minutes == 0` |
| Build a `BlockedTime` | `start != end and start < 1440` |
| Build a `Span` | `start < end` |
| Build a `Summary`, or change its day start | `span.is_in_day(day_start)`, for each span |
| Use any other cell in `press`, `drag`, `get`, `start_of` or `is_blocked`, as an index of `week.day(day)`, or in a `Preview` that you build. That includes one from another painter, or one that was stored or passed apart from its own | `week.has(cell)` |

## What's proved
These hold with any rules, and after any calls.
- A painter has the rules that `new` or `open` was given, and no call changes them. No call or preview changes a blocked slot. Whenever the day starts, a slot is blocked exactly when it holds a blocked calendar day and minute.
- If a summary opens, each minute of the calendar week has just the paint that its spans give it. So opening a painter's summary never moves its hours, whatever the two day starts and slot sizes.
- `cell_holding` finds the cell that holds a time, and `start_of` the time at which a cell begins. `with_day_start` accepts exactly the valid day starts.
- A stroke that has wandered and shrunk is the same as one that went straight to its last cell, and nothing of it is kept before it's released.
- A stroke's first cell decides whether it paints or erases. Each cell of its preview is as it was drawn unless it's listed as adjusted, and releasing keeps exactly that preview. Adjusted cells are on the grid, and each is listed once, in order from Monday.
- A stroke, a copy or a fill that keeps the limits is accepted just as it was drawn. One that's only over the limit on changes is refused, and never trimmed. One that's refused leaves the week as it was.
- A cell is only adjusted because of a sliver, and with `:refuse` none is.
- With `:grow`, a sliver of the stroke's own paint grows to its minimum, and only takes cells that are less than that length away. With `:drop`, or if blocked slots leave it no room, it gives way to what was there. With either setting, any other sliver is erased, apart from its blocked slots and any part on a copy's source day.
- A stroke or a copy stays close to where it's made. Outside its block or its target days, a cell can only change if it's no further away than the minimum length of the paint that it had. A stroke that grows can reach further, by its own paint's minimum.
- A copy never changes its source day.
- A fill never changes a slot that has paint. If every slot is painted or blocked, it succeeds and changes nothing.
- A fill that succeeds gives the chosen paint to each empty slot that isn't blocked, unless that would make a sliver. Such a slot stays empty, and is listed as adjusted. The whole fill is refused if it puts any day over the limit on changes, or with `:refuse` if it makes a sliver.
- A fill keeps exactly its preview, and leaves the cursor, the chosen paint, the marked day and any stroke alone. Filling again straight away with the same paint changes nothing.
- Each key moves the cursor, or makes the edit, that it stands for. A stroke that's made with keys ends just like one that's dragged between the same cells, and `:cancel` leaves nothing of it.
- A `Violation` names a real fault: a run that's too short and when it starts, a grid day that's over the limit, or a paint that the rules don't have. A refused edit fails with the violation that its preview showed.
- A `SummaryError` names a real fault too: a day that's in two groups, a span that starts or ends inside a slot or overlaps another paint, or a day start that's inside a slot.
- If a group that has days has an unknown paint, `open` fails with an unknown paint, whatever else is wrong.
- A summary's JSON reads back as the same summary. `from_json` accepts just the files that `json.decode` does, and reads them the same.
- A summary expands back to exactly the painted week. Each day is in one group, and two days share a group exactly when they match. A group's spans are in order, and no two of them could be one.
- Every call ends. None panics unless it runs out of memory, or is given a cell past the day's end or an invalid value, such as `Rules` with no paint or a slot size that doesn't divide the day. A program that imports the package can say `must not panic`, as the one in test/importer.sh does.

Minimum lengths and the limit on changes are checked on every edit, and when a week is opened. It's proved that this check is exact, across the day start and the week's end too, and that no week is kept without passing it.

## What's only tested
- Which side a sliver grows on, and that it stops as soon as it's long enough. It's also only tested that, with `:grow` or `:drop`, nothing but blocked paint gets a stroke refused over a sliver.
- A summary's JSON: what's written, which span is named when it's refused and why, and that it reads back from inside your own JSON.
- Which of several unknown paints is named.
- That the checks above are enough for a program that mustn't panic. test/importer.sh makes each of them, and test/readme.sh releases the example.
- What a summary's lines say, the order of its groups, and the wording of errors, including the clock times in them.
- Speed. test/largest.stet tries a slot for every minute, where an optimized build previews a stroke over the whole week in a millisecond or two. Opening a summary takes time for each slot of each span, even where they overlap, so limit the size of one from outside. With one-minute slots, a megabyte of repeated spans takes about 4 seconds.
- That `open` refuses a long, unknown name without filling memory.

How slivers grow is compared with a plain model in weekpaint.tests, after every call of generated sessions. Those have slots from half an hour to a day, any day start, saving and opening at another, up to four paints, minimums and blocked times that end inside a slot, keys, fills, and calls in the middle of a stroke.
