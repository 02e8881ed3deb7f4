# Notes

## Open questions
- **Should a gap that's too short for the paint stop a whole fill?** It can't grow, since that would cover painted hours. So it stays empty and is listed as adjusted, and the rest is filled. Only `:refuse` refuses the fill.
- **Is a span's place in the file worth what it costs two kinds of importer?** It takes a JSON reader that's written by hand. So a program that has recorded a saved type with a `Summary` in it has to confirm once, by `stet accept`, that it reads as before. And a claim that a summary's JSON reads back can now only be tested. The other way is for `json.decode` to accept the span and `open` to refuse it, with a new error case that would break every full match on `SummaryError`.

## What must always hold
1. A blocked slot never changes, and nor does a blocked clock time, whenever the day starts.
2. A stroke that I shrink ends just like one drawn straight to that size. So the cells that it leaves are as they were, unless they're listed as adjusted for a sliver that it still makes. Nothing of it is kept until I let go.
3. No run of paint is shorter than its minimum. A run across midnight, the day start or the week's end is one run.
4. No grid day has more changes than the limit.
5. The summary expands back to exactly the slots that I painted, and days that match are listed together.
6. An edit that's refused changes nothing, and one that keeps the rules is kept just as I drew it.
7. Copying a day never changes that day.
8. An edit only changes what I drew and the slivers that it makes. My hours elsewhere in the week are safe.
9. Keys paint just as a pointer does.
10. If I'm told why something was refused, the paint, day and time that I'm told are really at fault.
11. The rules are the ones that the developer gave, and no valid call panics.
12. Changing when the day starts never moves my hours. If a saved week opens, every minute of the calendar week has the paint that I saved.
13. Filling never changes an hour that I've already painted.
14. Filling a second time with the same paint changes nothing.

## Other rules
- A summary's lines give spans in the grid's order, with 24:00 for an end at midnight. An error gives a span as its line would.
- A daily change is a change of paint, and not an edit.
- Only paint has a minimum length, and an empty gap has none.
- An erasing stroke erases every kind of paint.
- A sliver grows one slot at a time. It takes an empty slot before one with another paint, and the later side if they're alike. It may grow across the day start and the week's end. It doesn't try its other side to keep the limit on changes, so that stroke is refused.
- Paint that's in a blocked slot when a week is opened stays, and counts toward its run and its day's changes. If a sliver can't be erased because some of its paint is in blocked slots, the edit is refused.
- A copy that would leave a sliver on its source day, by cutting a run at the day start, is refused.
- A copy that breaks a limit on one day changes no day. A blocked slot of the source is copied like any other.
- The limit on changes is tested after slivers are dealt with. An edit that's over it is refused, and never trimmed.
- A stroke may start on a blocked slot, and passes over any that it covers. Its block doesn't wrap around the grid's edges, and nor does the cursor.
- A stroke keeps the paint that it started with. A second press drops it, and a refused release ends it.
- `:paste_day` copies the marked day as it is then, and not as it was when it was marked.
- A copy or a fill during a stroke is kept at once. It leaves out what the stroke has drawn, and the stroke goes on.
- A fill leaves blocked slots empty, and doesn't list them as adjusted. If it breaks the limit on changes on one day, it fills no day.
- A gap that a fill joins to a run of the same paint is part of that run, however short the gap is.
- A summary lists days from Monday, whatever `first_day` is. Empty days are a group with no spans, which its lines leave out. A group with no days is ignored.
- A summary that's expanded may leave days out, and overlap spans of one paint. It's refused if a day is in two groups, two paints overlap, or a span starts or ends inside a slot. `open` reports an unknown paint first, and then a day start that's inside a slot, before any of those.
- If several saved times are outside their day, the first span's is named, and its `start` before its `end`. But a time that no day could hold, below 0 or from 2880 on, is named before any of those.
- The demo takes an optional day start as HH:MM, and labels its hours by the clock. It refuses a bad one, or any further argument, with a message and exit code 2.
- In the demo, only the left button paints, and only if it's pressed on the grid.
