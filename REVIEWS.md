# Reviews

## 2027-01-09, of ad87e6c (after the fill)
I found one bug, and none in painting, copying or filling.

### Bug: three ways of saving a summary in an importer's JSON no longer compile
Add the package to a program that has any one of these types, and encode or decode it.
```stet
import format
import json { Json }
import local/weekpaint { Summary }

type Schedule = off | weekly(Summary)
Schedule is Json { tag = :member("kind") }

data Room is Json { name: Text, week: format.Flat<Summary> }

type Choice = named(Text) | weekly(Summary)
Choice is Json { tag = :untagged }
```
**The right answer.** Each compiles, and reads the files that it wrote before, such as this `Schedule`:
```json
{"kind":"weekly","day_start":360,"groups":[{"days":["monday"],"spans":[{"start":1080,"end":1560,"paint":"w"}]}]}
```
All three write and read back with the package at e559aa5, just before the fill's ticket. That ticket says that "the summary and the saved form stay as they are". README.md and NOTES.md list what its change to the JSON reader costs importers, and this isn't there.

**What it does.** `stet check` and `stet build` fail with `refused`, and `stet accept` isn't offered as a way out.
- `Schedule`: "With `tag`, each case is written as an object … So each case has to contain one record".
- `Room`: "This can't be flattened, because it isn't written as members of its own."
- `Choice`: "a case is recognized by its kind of value, but `weekly` doesn't have a definite one."

No file is damaged, but the program can't read its files until it's rewritten. The advice in the first error, to put the summary in a record, would change their form. A summary still works as a plain field, an optional, a map's value or a case of a variant with no `tag` option.

### For the owner to decide
README.md or NOTES.md allows each of these, and I saw each one. Slots are half an hour, warm's minimum is 60 minutes, and eco's is 90.
1. **A filled thermostat can still have empty time.** Paint warm on Monday 06:00-08:00 and 09:00-11:00, and fill with eco. The fill succeeds, and 08:00-09:00 stays empty (an open question in NOTES.md). Painting the second warm run after the fill leaves the same hole, by erasing its eco. Both list it as adjusted.
2. **One day can stop a whole fill.** With a limit of 2 changes, Monday 02:00-04:00 blocked and warm on Monday 06:00-08:00, an eco fill is refused, and the other six days stay empty too.
3. **One click can erase hours of another paint.** With eco on Monday 05:00-07:30, click 05:30 with warm. All the eco goes, and only 05:30-06:30 warm is left. Growing earlier would have kept 06:00-07:30 eco.
4. **A click can be refused though it has room to grow.** With a limit of 2 changes and warm on Monday 05:00-06:00, a warm click at 06:30 is refused. Growing earlier would have joined the run and kept the limit.
5. **A day that ends in part of a short overnight run can't be copied to the next.** Click Monday 23:30 with warm, which grows to Tuesday 00:30. Copying Monday to Tuesday, or to every day, is refused.
6. **A reason can give a range that's too wide.** At a midnight day start, a saved `end` of 2880 "must be 0 to 2879", but 1441 is refused too.

### What I tried
- **JSON, from an importer, against the package at e559aa5.** 55 texts, with repeated, escaped, unknown and deeply nested members, a byte-order mark, cut-off text and odd numbers. Each was read in six ways, alone and inside other values. The answers differ only in the new reason for a span outside its day. I also tried `decode_saved`, a summary as an HTTP body, a list of 200,000, an importer that mustn't panic, and updating one that had recorded a saved type.
- **Fills.** 4,000 random sessions with about 17,000 fills, at six slot sizes, with random day starts, minimums and blocked times. No painted slot changed, and no second fill changed anything. Each week came back the same through JSON, finer slots and two other day starts. By hand: a fill during an erasing stroke, blocked times at the week's end, a wholly blocked week, and odd paint names.
- **Size.** With one-minute slots, 20 paints and 2,000 blocked times, a preview or a fill takes at most 25 ms. Opening 30,000 repeats of a whole-day span takes 2 seconds.
- **The demo,** in a terminal: `f` twice and during a stroke, Esc during a drag, late day starts, a tiny window, Ctrl-C and bad arguments.

## 2027-01-09, of 099b245 (a second look, at the same code)
I found two small bugs. Neither loses data or paints a wrong slot. The bug above is still open.

### Bug: an importer that mustn't panic needs checks that README.md doesn't list
Add the package to this program, and run `stet prove --thorough`.
```stet
must not panic

import local/weekpaint { Paint, Painter, Rules }

const rules = Rules { slot_minutes: 30, paints: [Paint { name: "warm" }] }

fn show_stroke(painter: Painter) {
  stroke = painter.stroke else return
  Console.print(painter.week.get(stroke.first) else "empty")
}

fn main() {
  var painter = Painter.new(rules)
  painter.press(rules.nearest_cell(0, Clock.now().seconds()))
  show_stroke(painter)
}
```
**The right answer.** It passes, as it does with `painter.cursor` in place of `stroke.first`. README.md says that such a program "has three more things to check", and this is none of them. The cell is the painter's own, and is always on the grid.

**What it does.** It ends with `NOT READY`: "Can't prove `stroke.first.slot < 1440 / painter.week.slot_minutes`". So the program can't be released until it adds a needless `week.has(stroke.first)`. README.md's own example is rejected too if it says `must not panic`, because its rules are written in `main` and not as a `const`: "This value may not satisfy the `where` clause of `Paints`". Both checks were needed at 3b8567e too, before day starts.

### Bug: `open` doesn't always report an unknown paint first
Open this with half-hour slots, and the paints "warm" and "eco".
```json
{"groups":[
  {"days":["monday"],"spans":[{"start":360,"end":480,"paint":"warm"}]},
  {"days":["monday"],"spans":[{"start":600,"end":720,"paint":"hot"}]}]}
```
**The right answer.** `there's no paint named hot`, which it gives if the two groups are swapped. NOTES.md says that `open` reports an unknown paint first, before a day start that's inside a slot or a day that's in two groups.

**What it does.** It fails with `Mon is in more than one group`. With `"day_start":15` added, it fails with `the saved day start, 00:15, is inside a slot`. The week is rightly refused and each reason is true, so only the order is wrong.

### For the owner to decide
I saw each of these, and none breaks a rule of README.md or NOTES.md. Slots are half an hour.
1. **A stricter rule can lock someone out of their week.** Save warm on Mon-Fri 06:30-08:30 and Saturday 10:00-10:30, and then raise its minimum to 60 minutes. `open` fails over Saturday, so the user has no painter in which to mend it.
2. **A copy turns the source's blocked time into a hole in other days.** Block Monday 12:00-13:00, paint Mon-Fri 09:00-17:00, and copy Monday to the other four. They all lose 12:00-13:00, and nothing is listed as adjusted.
3. **With days that start at midnight, a copy can lose a night shift.** Give night a minimum of 8 hours. With Tuesday 22:00 to Wednesday 06:00 painted, copying an empty Monday to Tuesday erases Wednesday's six hours too. With Monday's night painted, copying Monday to Thursday succeeds and paints nothing. Both list those cells as adjusted.
4. **Paint in a blocked time can stop the week from being cleared.** Open eco on Mon-Sun 01:00-05:00, with a minimum of 3 hours and Monday 02:00-04:00 blocked. Erasing Mon-Sun from 01:00 to 24:00 is refused, and all seven days keep their paint.
5. **A summary can't be saved in Stet's binary format.** `data Room is Bytes { week: Summary }` is refused, as it was before day starts. `json.AsText<Summary>` works, but README.md doesn't mention it.

### What I tried
- **Strokes and copies, against a model of my own.** 3,000 random sessions had about 44,000 edits and reopenings, with slots from 5 minutes to a day, minimums up to a week, each `slivers` setting, any first day and day start, and paint in blocked slots. Every week, adjusted cell, summary line and reason agreed.
- **JavaScript and Wasm builds of an importer.** They gave the same answers as the native one for all of those sessions.
- **Importers, with the package at 3b8567e, e559aa5 and now.** A summary inside JSON that's saved, camel-cased, without defaults or nested 199 deep came out the same. Rules that were saved before day starts still read. An importer can't change a painter's or a week's fields.
- **Size.** With one-minute slots, I tried 5,040 slivers in one stroke, 1,000 paints, and week-long slivers with no room among 2,000 blocked times. The slowest whole session took half a second, or 1.3 seconds in JavaScript.
- **The demo,** in a terminal: bursts of keys and clicks, a double click, the wheel and Space during a drag, pasted text, quitting during a stroke, and redirected input and output.
