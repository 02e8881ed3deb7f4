# Notes

## Open questions
- **When a stroke shrinks to a sliver, which rule wins?** The spec says that the cells it leaves are restored, and also that slivers are dealt with. Here the sliver wins, so paint can grow back into a cell that the stroke left, and a scrap that an erasing stroke left is erased. Both are listed as adjusted. With `:refuse` they're always restored, so that could be the default instead.
- **Is a "daily change" a change of paint, or an edit?** It's taken as a change of paint, as a thermostat counts its switching times. One at midnight belongs to the day that starts then, so a run that ends at 24:00 uses one of the next day's changes. With a limit of 2, Friday 18:00-24:00 and Saturday 10:00-16:00 can't both be painted.
- **What should happen to a sliver?** The spec doesn't say, so the developer chooses: grow it, drop it or refuse the edit.
- **Should a sliver grow on its other side, if the first would break the daily limit?** Here it doesn't, and the stroke is refused.
- **Can a blocked slot hold paint?** Here it can, if the week was opened that way. That paint stays, and counts toward its run and its day's changes. If it's shorter than its minimum, even erasing the whole week is refused. The alternative is to excuse blocked paint from the minimum.
- **What if the rules get stricter after a week is saved?** Here `open` refuses that week, so the caller has to mend the summary. It could open it instead, and let the user mend it.
- **Does an erasing stroke erase every kind of paint?** Here it does, so the whole of its block ends up empty.
- **Do empty gaps have a minimum length?** Here they don't. Only paint does.

## What must always hold
1. A blocked slot never changes.
2. If I shrink a stroke before I let go, the cells that it leaves are as they were, unless they're listed as adjusted for a sliver that it still makes. Nothing of it is kept until I let go.
3. No run of paint is shorter than its minimum. A run across midnight, or across the week's end, is one run.
4. No day has more changes than the limit.
5. The summary expands back to exactly the slots that I painted, and days that match are listed together.
6. An edit that's refused changes nothing, and one that keeps the rules is kept just as I drew it.
7. Copying a day never changes that day.
8. An edit only changes what I drew and the slivers that it makes. My hours elsewhere in the week are safe.
9. Keys paint just as a pointer does.
10. If I'm told why an edit was refused, the paint, day and time that I'm told are really at fault.
11. The rules are the ones that the developer gave, and no valid call panics.

## Other rules
- A sliver grows one slot at a time. It takes an empty slot before one with another paint, and the later side if they're alike. It may grow across midnight.
- If a sliver can't be erased because some of its paint is in blocked slots, the edit is refused.
- A copy that would leave a sliver on its source day, by cutting a run at midnight, is refused.
- A copy that breaks a limit on one day changes no day. A blocked slot of the source is copied like any other.
- The limit on changes is tested after slivers are dealt with. An edit that's over it is refused, and never trimmed.
- A stroke may start on a blocked slot, and passes over any that it covers. Its block doesn't wrap around the grid's edges, and nor does the cursor.
- A stroke keeps the paint that it started with. A second press drops it, and a refused release ends it.
- `:paste_day` copies the marked day as it is then, and not as it was when it was marked.
- A copy during a stroke is kept at once. It leaves out what the stroke has drawn, and the stroke goes on.
- A summary lists days from Monday, whatever `first_day` is, and splits a run at midnight. Empty days are a group with no spans, which its lines leave out. A group with no days is ignored.
- A summary that's expanded may leave days out, and overlap spans of one paint. It's refused if a day is in two groups, two paints overlap, or a span starts or ends inside a slot. `open` reports an unknown paint before any of those.
- In the demo, only the left button paints, and only if it's pressed on the grid.
