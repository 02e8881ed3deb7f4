# Notes

## Open questions
- **Is it enough that a program from before the fill compiles unless it matches on every `Key`?** The fill added `:fill`, so a match with no `else` needs an arm for it. Taking the key out would break the programs that use it today, so it stays.

## What must always hold
1. A blocked slot never changes, and nor does a blocked clock time, whenever the day starts.
2. A stroke that I shrink ends just like one drawn straight to that size. So the cells that it leaves are as they were, unless they're listed as adjusted for a sliver that it still makes. Nothing of it is kept until I let go.
3. No run of paint is shorter than its minimum. A run across midnight, the day start or the week's end is one run.
4. No grid day has more changes than the limit.
5. The summary expands back to exactly the slots that I painted, and days that match are listed together.
6. An edit that's refused changes nothing, and one that keeps the rules is kept just as I drew it.
7. Copying a day never changes that day.
8. An edit only changes what I drew and the slivers that it makes. My hours elsewhere in the week are safe.
9. Keys paint just as a pointer does.
10. If I'm told why something was refused, the paint, day and time that I'm told are really at fault.
11. The rules are the ones that the developer gave, and no valid call panics.
12. Changing when the day starts never moves my hours. If a saved week opens, every minute of the calendar week has the paint that I saved.
13. Filling never changes an hour that I've already painted.
14. Filling a second time with the same paint changes nothing.
15. A program that used this package before the fill, or uses it today, still compiles, and the same saved weeks open with the same hours. The open question has the one exception.
16. A cell that the painter gives me can be read from its week with no check of my own.
17. If I'm told a range for a saved time, it's that saved day's own.

## Other rules
- A summary's lines give spans in the grid's order, with 24:00 for an end at midnight. An error gives a span as its line would.
- A daily change is a change of paint, and not an edit.
- Only paint has a minimum length, and an empty gap has none.
- An erasing stroke erases every kind of paint.
- A sliver grows one slot at a time. It takes an empty slot before one with another paint, and the later side if they're alike. It may grow across the day start and the week's end. It doesn't try its other side to keep the limit on changes, so that stroke is refused.
- Paint that's in a blocked slot when a week is opened stays, and counts toward its run and its day's changes. If a sliver can't be erased because some of its paint is in blocked slots, the edit is refused.
- A copy that would leave a sliver on its source day, by cutting a run at the day start, is refused.
- A copy that breaks a limit on one day changes no day. A blocked slot of the source is copied like any other.
- The limit on changes is tested after slivers are dealt with. An edit that's over it is refused, and never trimmed.
- A stroke may start on a blocked slot, and passes over any that it covers. Its block doesn't wrap around the grid's edges, and nor does the cursor.
- A stroke keeps the paint that it started with. A second press drops it, and a refused release ends it.
- `:paste_day` copies the marked day as it is then, and not as it was when it was marked.
- A copy or a fill during a stroke is kept at once. It leaves out what the stroke has drawn, and the stroke goes on.
- A fill leaves blocked slots empty, and doesn't list them as adjusted. If it breaks the limit on changes on one day, it fills no day.
- A gap that a fill joins to a run of the same paint is part of that run, however short the gap is.
- A summary lists days from Monday, whatever `first_day` is. Empty days are a group with no spans, which its lines leave out. A group with no days is ignored.
- A summary that's expanded may leave days out, and overlap spans of one paint. It's refused if a day is in two groups, two paints overlap, or a span starts or ends inside a slot. `open` reports an unknown paint first, and then a day start that's inside a slot, before any of those.
- Of several unknown paints, `open` names the one on the earliest day from Monday, and then the first in the file.
- `from_json` reports broken JSON or a bad day start before any span, since the day's range depends on them. It reports a bad span before a misspelled day or a missing paint, and refuses one even in a group with no days.
- The demo takes an optional day start as HH:MM, and labels its hours by the clock. It refuses a bad one, or any further argument, with a message and exit code 2.
- In the demo, only the left button paints, and only if it's pressed on the grid.
