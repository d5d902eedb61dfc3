# Notes

## Rules that must always hold
1. Every head that I entered is in exactly one zone, or is listed with the one reason that's true of it.
2. No zone draws more than my supply.
3. A zone's highest and lowest precipitation rates are within my tolerance of each other.
4. The plan never uses a valve that my controller doesn't have.
5. No zone is split unless I say yes. Opening a file isn't a split.
6. A head that I pinned stays in its zone until I unpin it, pin it elsewhere, remove it or open
   another design.
7. A zone's run time is the fewest whole minutes that give each of its heads the target depth.
8. A head comes into a mixed zone only if I picked it to go there. A file's zones count as picked.
9. A planting's own depth either applies to some head or is listed under the plan.
10. Opening what I saved gives back exactly that design, so `plan` prints the same and every edit acts
    the same.
11. No file, however it was edited, opens as a design that breaks its supply, tolerance or valves, or
    has a head in two zones.
12. `open` discards no unsaved change, and `save` overwrites nothing that I haven't saved or opened,
    unless I say yes.
13. Neither a failed save nor a crash leaves a file half written.
14. With `change`, either every head that I picked gets the new figures, or nothing changes.
15. `change` alters no other head's flow or rate, and no head's name, planting or place among the heads.
16. While the program waits for me at a terminal, neither Ctrl-C nor Ctrl-D discards unsaved changes
    without my yes.
17. Each command that I paste is run or reported, so long as I name the heads and follow each question
    with its answer.
18. If there are enough valves, a planting of up to 60 heads and four kinds of nozzle takes no more
    than it needs: after `plan` if none of its heads had a zone, and after `regroup` if none is pinned.
    But `regroup` doesn't take more valves in all just to get a planting out of its mixed zones.

## Other rules
- The tolerance is a percentage or a rate, and its unit has to be written. A percentage is of the
  zone's lowest rate.
- There's one target depth for the whole plan, and a planting may have its own.
- A split is any head leaving its zone without having been picked, or any part of a zone going to a
  valve that was free. Moving picked heads to a zone that's in use is just a move.
- When there are too few valves, all the heads are grouped, and the groups with the most heads get the
  valves. That may not place the most heads, so a designer pins those that matter.
- For rule 18, there are enough valves if the planting's own and the free ones will do. Heads that need
  more than the whole supply don't count toward its limits. Beyond that rule, the search has a fixed
  budget, and settles for the best grouping that it has found by then.
- `regroup` can also change only the plantings that rule 18 calls for, and place what else it can. It
  does so if grouping all the unpinned heads would gain nothing, or place fewer. The other plantings
  then keep their zones, even mixed ones.
- Flows, rates and depths are above 0. A number that isn't whole hundredths is refused, not rounded.
- A head's name is one word, and a planting is the rest of its line. Neither depends on case, and
  plantings are printed as they were typed, in lower case. Two heads can't share a name.
- If new figures would take a zone over the supply or the tolerance, `change` acts as `move` does. It's
  refused only if the picked heads wouldn't fit even with just the pinned ones.
- `change` prints its lines in the order that the heads were entered, and none for a head that has
  those figures already. If it would split a zone, they come before the moves and the question.
- A head that's picked for `change` keeps its zone and its pin even if its figures stay the same. One
  without a zone may get any figures, and waits for `plan`.
- To give a head another name or planting, remove it and add it again.
- A new head has no zone until `plan`, `regroup`, `move` or `pin` gives it one.
- A zone has its valve's number, and an emptied zone doesn't renumber the others.
- Heads that are moved or pinned into a zone push out the unpinned heads that they don't fit with.
  The move is refused if they don't fit with each other, or with the zone's pinned heads.
- New limits move only heads that no longer fit, and earlier heads keep their zone first. Limits that
  a pinned head wouldn't fit are refused.
- An unplaced head has one reason. If it needs more than the whole supply, that's the one. A reason
  that speaks of its planting's zones, or of matching ones, is given only if there is such a zone.
- If no valve is free, and a head would fit some of its planting's zones, but only mixed ones, that's
  its reason. For the other reasons, mixed zones count among its planting's zones.
- `split` may take picked heads of two plantings to one free valve, which makes a mixed zone.
- When `regroup` groups all the unpinned heads, it takes them out of a mixed zone, and the zone takes
  heads again if that leaves it one planting. But where the pins alone keep it mixed, the heads of
  their plantings stay.
- Unused depths are listed after the count of placed heads, and before any hint to regroup. An
  unplaced head counts as using its depth. They're in the order that the plantings got their depths,
  and a changed depth keeps its place. Each planting is shown as in its latest `depth` line, in lower
  case. They don't change the exit code.
- `depth default` prints nothing, and is refused unless it names a planting with its own depth. The
  word `default` doesn't depend on case. A planting that then gets a depth again is listed last.
- `plan` suggests `regroup` if that would place more heads.
- A refused line changes nothing, and the session goes on. A line with a control character is refused.
- An answer is one line. Anything but yes, y, no or n declines the question and is refused. But at a
  terminal that can draw menus, Enter by itself and Ctrl-D are just a no.
- A designer who types at a terminal is asked there, even if the output goes to a file. If it goes to
  a program that has ended, as `tee` does at Ctrl-C, the rest is printed on standard error.
- At a terminal, Ctrl-C doesn't stop a busy command. It takes effect at the next prompt or question.
- At a terminal, an answer counts only once Enter ends it.
- Between commands, blank lines and lines that begin with # are skipped. A # later in a line doesn't
  begin a comment.
- The digit after a planting's # is one of 0 to 9. The rule covers `depth default` too.
- `.zones` is added to a NAME unless it ends in just those letters, in lower case.
- A saved `zone` or `pinned` line lists its heads in the order of the `head` lines.
- The order of the heads and of the depths is part of the design, so a new order is an unsaved change.
- In a file, as when typing, no keyword depends on case, a later limit or depth replaces an earlier
  one, and `depth default` takes one away. A comment that isn't UTF-8, or has a control character, is
  refused. A head may be pinned more than once, but not named twice in one `zone` line.
- Of a file's faults, one that shows as its lines are read in order is reported first, then a missing
  `end`, then one in its zones, and then one in its pins.
- `save` doesn't ask if the file that it last used has since been removed. A folder of that name is
  refused without a question.
- `open` follows a symbolic link only within the current folder, and `save` refuses to write through one.
