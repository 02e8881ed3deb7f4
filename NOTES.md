# Notes

## Open questions
- **Is a "daily change" a change of paint, or an edit?** It's taken as a change of paint, as a thermostat counts its switching times. One at midnight belongs to the day that starts then, so a run that ends at 24:00 uses one of the next day's changes.
- **What should happen to a sliver?** The spec doesn't say, so the developer chooses: grow it, drop it or refuse the edit.
- **Can a blocked slot hold paint?** Here it can, if the week was opened that way. That paint stays, and counts toward its run and its day's changes.
- **Does an erasing stroke erase every kind of paint?** Here it does, so the whole of its block ends up empty.
- **Do empty gaps have a minimum length?** Here they don't. Only paint does.

## What must always hold
1. A blocked slot never changes.
2. If I shrink a stroke before I let go, the cells that it leaves are as they were. Nothing is kept until I let go.
3. No run of paint is shorter than its minimum. A run across midnight, or across the week's end, is one run.
4. No day has more changes than the limit.
5. The summary expands back to exactly the slots that I painted, and days that match are listed together.
6. An edit that's refused changes nothing, and one that keeps the rules is kept just as I drew it.
7. Copying a day never changes that day.
8. An edit only changes what I drew and the slivers that it makes. My hours elsewhere in the week are safe.
9. Keys paint just as a pointer does.
10. If I'm told why an edit was refused, the paint, day and time that I'm told are really at fault.
11. The rules are the ones that the developer gave, and no valid call panics.

## Other rules
- A sliver grows one slot at a time. It takes an empty slot before one with another paint, and the later side if they're alike. It may grow across midnight.
- If a sliver can't be erased because some of its paint is in blocked slots, the edit is refused.
- A copy that would leave a sliver on its source day, by cutting a run at midnight, is refused.
- A copy that breaks a limit on one day changes no day. A blocked slot of the source is copied like any other.
- The limit on changes is tested after slivers are dealt with. An edit that's over it is refused, and never trimmed.
- A stroke may start on a blocked slot, and passes over any that it covers. Its block doesn't wrap around the grid's edges, and nor does the cursor.
- A stroke keeps the paint that it started with. A second press drops it, and a refused release ends it.
- `:paste_day` copies the marked day as it is then, and not as it was when it was marked.
- A copy during a stroke is kept at once. It leaves out what the stroke has drawn, and the stroke goes on.
- A summary lists days from Monday, whatever `first_day` is, and splits a run at midnight. Empty days are a group with no spans, which its lines leave out.
- A summary that's expanded may leave days out, and overlap spans of one paint. It's refused if a day is in two groups, two paints overlap, or a span starts or ends inside a slot.
