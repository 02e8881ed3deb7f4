# Notes

## Open questions
- **Is a "daily change" a change of paint, or an edit?** It's taken as a change of paint, as a thermostat counts its switching times. One at midnight belongs to the day that starts then, so a run that ends at 24:00 uses one of the next day's changes.
- **What should happen to a sliver?** The spec doesn't say, so the developer chooses: grow it, drop it or refuse the edit.
- **Can a blocked slot hold paint?** Here it can, if the week was opened that way. That paint stays, and counts toward its run and its day's changes.
- **Does an erasing stroke erase every kind of paint?** Here it does, so the whole of its block ends up empty.
- **Do empty gaps have a minimum length?** Here they don't. Only paint does.

## What must always hold
1. A blocked slot never changes.
2. If I shrink a stroke before I let go, the cells that it leaves are as they were. Nothing is kept until I let go.
3. No run of paint is shorter than its minimum. A run across midnight, or across the week's end, is one run.
4. No day has more changes than the limit.
5. The summary expands back to exactly the slots that I painted, and days that match are listed together.
6. An edit that's refused changes nothing, and one that keeps the rules is kept just as I drew it.
7. Copying a day never changes that day.
