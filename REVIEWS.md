# Reviews

## 2027-01-09, of ad87e6c (after the fill)
I found one bug, and none in painting, copying or filling.

### Bug: three ways of saving a summary in an importer's JSON no longer compile
Add the package to a program that has any one of these types, and encode or decode it.
```stet
import format
import json { Json }
import local/weekpaint { Summary }

type Schedule = off | weekly(Summary)
Schedule is Json { tag = :member("kind") }

data Room is Json { name: Text, week: format.Flat<Summary> }

type Choice = named(Text) | weekly(Summary)
Choice is Json { tag = :untagged }
```
**The right answer.** Each compiles, and reads the files that it wrote before, such as this `Schedule`:
```json
{"kind":"weekly","day_start":360,"groups":[{"days":["monday"],"spans":[{"start":1080,"end":1560,"paint":"w"}]}]}
```
All three write and read back with the package at e559aa5, just before the fill's ticket. That ticket says that "the summary and the saved form stay as they are". README.md and NOTES.md list what its change to the JSON reader costs importers, and this isn't there.

**What it does.** `stet check` and `stet build` fail with `refused`, and `stet accept` isn't offered as a way out.
- `Schedule`: "With `tag`, each case is written as an object … So each case has to contain one record".
- `Room`: "This can't be flattened, because it isn't written as members of its own."
- `Choice`: "a case is recognized by its kind of value, but `weekly` doesn't have a definite one."

No file is damaged, but the program can't read its files until it's rewritten. The advice in the first error, to put the summary in a record, would change their form. A summary still works as a plain field, an optional, a map's value or a case of a variant with no `tag` option.

### For the owner to decide
README.md or NOTES.md allows each of these, and I saw each one. Slots are half an hour, warm's minimum is 60 minutes, and eco's is 90.
1. **A filled thermostat can still have empty time.** Paint warm on Monday 06:00-08:00 and 09:00-11:00, and fill with eco. The fill succeeds, and 08:00-09:00 stays empty (an open question in NOTES.md). Painting the second warm run after the fill leaves the same hole, by erasing its eco. Both list it as adjusted.
2. **One day can stop a whole fill.** With a limit of 2 changes, Monday 02:00-04:00 blocked and warm on Monday 06:00-08:00, an eco fill is refused, and the other six days stay empty too.
3. **One click can erase hours of another paint.** With eco on Monday 05:00-07:30, click 05:30 with warm. All the eco goes, and only 05:30-06:30 warm is left. Growing earlier would have kept 06:00-07:30 eco.
4. **A click can be refused though it has room to grow.** With a limit of 2 changes and warm on Monday 05:00-06:00, a warm click at 06:30 is refused. Growing earlier would have joined the run and kept the limit.
5. **A day that ends in part of a short overnight run can't be copied to the next.** Click Monday 23:30 with warm, which grows to Tuesday 00:30. Copying Monday to Tuesday, or to every day, is refused.
6. **A reason can give a range that's too wide.** At a midnight day start, a saved `end` of 2880 "must be 0 to 2879", but 1441 is refused too.

### What I tried
- **JSON, from an importer, against the package at e559aa5.** 55 texts, with repeated, escaped, unknown and deeply nested members, a byte-order mark, cut-off text and odd numbers. Each was read in six ways, alone and inside other values. The answers differ only in the new reason for a span outside its day. I also tried `decode_saved`, a summary as an HTTP body, a list of 200,000, an importer that mustn't panic, and updating one that had recorded a saved type.
- **Fills.** 4,000 random sessions with about 17,000 fills, at six slot sizes, with random day starts, minimums and blocked times. No painted slot changed, and no second fill changed anything. Each week came back the same through JSON, finer slots and two other day starts. By hand: a fill during an erasing stroke, blocked times at the week's end, a wholly blocked week, and odd paint names.
- **Size.** With one-minute slots, 20 paints and 2,000 blocked times, a preview or a fill takes at most 25 ms. Opening 30,000 repeats of a whole-day span takes 2 seconds.
- **The demo,** in a terminal: `f` twice and during a stroke, Esc during a drag, late day starts, a tiny window, Ctrl-C and bad arguments.
