# Notes

## Open questions
There are none.

## What must always hold
1. A blocked slot never changes, and nor does a blocked clock time, whenever the day starts.
2. A stroke that I shrink ends just like one drawn straight to that size. So the cells that it leaves are as they were, unless they're listed as adjusted for a sliver that it still makes. Nothing of it is kept until I let go.
3. No run of paint is shorter than its minimum, and no grid day has more changes than the limit. A run across midnight, the day start or the week's end is one run.
4. An edit that's refused changes nothing, and one that keeps the rules is kept just as I drew it.
5. An edit only changes what I drew and the slivers that it makes, so my hours elsewhere in the week are safe. Even for a sliver, a copy never changes its source day, and a fill never changes an hour that I've painted.
6. Filling a second time with the same paint changes nothing.
7. Keys paint just as a pointer does.
8. The summary expands back to exactly the slots that I painted, and days that match are listed together.
9. If a saved week opens, every minute of the calendar week has the paint that I saved, even if the day now starts at another time.
10. If I'm told why something was refused, the paint, day and time that I'm told are really at fault, and any range for a saved time is that saved day's own.
11. The rules are the ones that the developer gave, and no valid call panics. A cell that the painter gives me can be read from its week with no check of my own.
12. A program that compiles with the package today still compiles, and the same saved weeks open with the same hours.

## Other rules
### Strokes
- A stroke may start on a blocked slot. Its block doesn't wrap around the grid's edges, and nor does the cursor.
- A stroke keeps the paint that it started with. A second press drops it, and a refused release ends it.
- A copy or a fill during a stroke is kept at once. It leaves out what the stroke has drawn, and the stroke goes on.

### Slivers
- A sliver grows one slot at a time. It takes an empty slot before one with another paint, and the later side if they're alike. It may grow across the day start and the week's end.
- The limit on changes is tested after slivers are dealt with. A sliver doesn't try its other side to keep that limit, so the stroke is refused.
- Paint that's in a blocked slot when a week is opened stays, and counts toward its run and its day's changes.
- An edit is refused if it leaves a sliver that can't be erased. That's one with some of its paint in blocked slots, or one that a copy leaves on its source day by cutting a run at the day start.

### Copies and fills
- A blocked slot of a copy's source is copied like any other.
- `:paste_day` copies the marked day as it is then, and not as it was when it was marked.
- A fill doesn't list the blocked slots that it leaves empty as adjusted.
- A gap that a fill joins to a run of the same paint is part of that run, however short the gap is.

### Summaries
- A summary lists days from Monday, whatever `first_day` is. Empty days are a group with no spans, which its lines leave out. A group with no days is ignored.
- A summary's lines give spans in the grid's order, with 24:00 for an end at midnight. An error gives a span as its line would.
- A summary that's expanded may leave days out, and overlap spans of one paint.
- Of several unknown paints, `open` names the one on the earliest day from Monday, and then the first in the file. After unknown paints, it reports a day start that's inside a slot before any other fault.
- `from_json` reports broken JSON or a bad day start before any span, since the day's range depends on them. It reports a bad span before a misspelled day or a missing paint, and refuses one even in a group with no days.

### The demo
- It labels its hours by the clock. It refuses a day start that isn't a slot's start as HH:MM, or any further argument, with a message and exit code 2.
- Only the left button paints, and only if it's pressed on the grid.
