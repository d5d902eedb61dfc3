# Notes

## Rules that must always hold
1. Every head that I entered is in exactly one zone, or is listed with the one reason that's true of it.
2. No zone draws more than my supply.
3. A zone's highest and lowest precipitation rates are within my tolerance of each other.
4. The plan never uses a valve that my controller doesn't have.
5. No zone is split unless I say yes. Opening a file isn't a split.
6. A head that I pinned stays in its zone until I unpin it, pin it elsewhere, remove it or open
   another design.
7. A zone's run time is the fewest whole minutes that give each of its heads the target depth.
8. A head comes into a mixed zone only if I picked it to go there. A file's zones count as picked.
9. A planting's own depth either applies to some head or is listed under the plan.
10. Opening what I saved gives back exactly that design, so `plan` prints the same and every edit acts
    the same.
11. No file, however it was edited, opens as a design that breaks its supply, tolerance or valves, or
    has a head in two zones.
12. No unsaved change is discarded without my yes, whether by `open`, or at a terminal by `quit`, Ctrl-C
    or Ctrl-D.
13. `save` overwrites nothing that I haven't saved or opened, unless I say yes. Neither a failed save nor
    a crash leaves a file half written.
14. `change` gives the new figures to every head that I picked, or else changes nothing. It alters no
    other head's flow or rate, and no head's name, planting or place among the heads.
15. Each command that I paste is run or reported, so long as I name the heads and follow each question
    with its answer.
16. If there are enough valves, a planting of up to 60 heads and four kinds of nozzle takes no more
    than it needs: after `plan` if none of its heads had a zone, and after `regroup` if none is pinned.
    But `regroup` doesn't take more valves in all just to get a planting out of its mixed zones.

## Other rules

### Heads and zones
- Flows, rates and depths are above 0. A number that isn't whole hundredths is refused, not rounded.
- A tolerance needs its unit, and a percentage is of the zone's lowest rate.
- A head's name is one word, and a planting is the rest of its line. Neither depends on case, and
  plantings are printed as they were typed, in lower case.
- A head without a zone, such as a new one, may get any figures by `change`. It has no zone until
  `plan`, `regroup`, `move` or `pin` gives it one.
- A zone has its valve's number, and an emptied zone doesn't renumber the others.
- A split is any head leaving its zone without having been picked, or any part of a zone going to a
  valve that was free.
- `change` prints its lines in the order that the heads were entered, and none for a head that has
  those figures already. If it would split a zone, they come before the moves and the question.

### Grouping
- When there are too few valves, all the heads are grouped, and the groups with the most heads get the
  valves.
- For rule 16, there are enough valves if the planting's own and the free ones will do. Heads that need
  more than the whole supply don't count toward its limits.
- `regroup` has two candidates. One groups all the unpinned heads afresh. The other changes only the
  plantings that rule 16 calls for, places what else it can, and leaves the rest in their zones, even
  mixed ones. The first wins if it places more heads or frees a valve, unless the second places more
  heads still. Otherwise the second wins, if it gains anything. Failing that, the first is offered if
  fewer plantings would share valves, and some planting is on more valves than rule 16 gives it.
- When `regroup` groups all the unpinned heads, it takes them out of a mixed zone, and the zone takes
  heads again if that leaves it one planting. But where the pins alone keep it mixed, the heads of
  their plantings stay.
- If an unplaced head needs more than the whole supply, that's its reason. If it would fit some of its
  planting's zones, but only mixed ones, that's its reason. Any other reason that speaks of its
  planting's zones, or of matching ones, is given only if there is such a zone, mixed or not.

### Depths
- Unused depths are listed after the count of placed heads, and before any hint to regroup. An
  unplaced head counts as using its depth. Each planting is shown as in its latest `depth` line, in
  lower case.
- Depths are in the order that the plantings got them. A changed depth keeps its place, and one that's
  given again after `depth default` comes last.
- `depth default` prints nothing, and the word `default` doesn't depend on case.

### Lines and questions
- Between commands, blank lines and comments are skipped. The digit after a planting's # is one of 0
  to 9.
- A line that isn't UTF-8, or has a control character, is refused, even if it's a comment. A byte-order
  mark at a line's start is dropped. After a refused line, the session goes on.
- An answer is one line, and at a terminal it counts only once Enter ends it. Anything but yes, y, no
  or n declines the question and is refused. But at a terminal that can draw menus, Enter by itself
  and Ctrl-D are just a no.
- A designer who types at a terminal is asked there, even if the output goes to a file. If it goes to
  a program that has ended, as `tee` does at Ctrl-C, the rest is printed on standard error.
- At a terminal, Ctrl-C doesn't stop a busy command. It takes effect at the next prompt or question.

### Files
- `.zones` is added to a NAME unless it ends in just those letters, in lower case.
- The order of the heads and of the depths is part of the design, so a new order is an unsaved change.
  A saved `zone` or `pinned` line lists its heads in that order.
- A file's lines are read as typed ones are, so no keyword depends on case, a later limit or depth
  replaces an earlier one, and `depth default` takes one away. A head may be pinned more than once, but
  not named twice in one `zone` line.
- Of a file's faults, one that shows as its lines are read in order is reported first, then a missing
  `end`, then one in its zones, and then one in its pins.
- `save` refuses a name that's a folder's, without a question.
