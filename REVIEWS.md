# Reviews

## 2027-01-07, at 8c412a3

**No bug was found.**

### What was tried

All of it was with the built program.
- About 7,000 random sessions of 5 to 30 heads, with moves, pins, splits, changes, regrouping and new
  limits. A separate script checked each last plan's limits, flows, rate ranges and run times, that it
  lists every head once, and that saving and opening gives the same plan and file.
- The largest numbers, other ways to write a number, heads named `to`, `end`, `1` and `#1`, and
  plantings with 1,590 non-ASCII letters and with accents, through `save` and `open`.
- Files that are empty, doubled, in UTF-16, with CRLF or without a last newline. Links, folders, named
  pipes and the longest name. A file that's removed or replaced during a session. The program's output
  as its input.
- A real terminal: narrowing and marking in menus, pasted lines, Ctrl-C, Ctrl-D and a tiny window.
- Gardens that were built from a known grouping, and six sessions of 3,000 heads (8 seconds at most).

### For the owner to decide

Each of these is as README.md or NOTES.md allows, but could hurt a user. The worst is first.

1. **An ordinary garden can have heads left out although they all fit.** Give `supply 12`, `valves 8`,
   16 lawn heads of `3.7 1.6` and 24 of `1.5 1.6`. Two large heads and three small ones draw 11.90 gpm,
   so eight such zones hold all 40, and `move` accepts them. `plan` places 37, and `regroup` says "No
   better grouping was found." A designer might buy a larger controller for nothing. This was seen
   with as few as 3 zones and 23 heads, but never where each zone had a whole gpm to spare.
   Should the search do better, or the plan say when it gave up early?
2. **Ctrl-C at the `>` prompt loses unsaved changes without a question.** The same key safely declines
   a question. So with an unsaved design, type `quit` and press Ctrl-C twice: the first keeps the
   design, and the second ends the program. Should it ask, as Ctrl-D does?
3. **`quit` doesn't ask if the saved file has gone.** At a terminal, `save e`, then remove or overwrite
   e.zones from outside, then `quit`. It stops at once, though the session had the only copy.
   Should that count as unsaved?
4. **With too few valves, it can place far fewer heads than it could.** Give `supply 10`, `valves 1`,
   ten lawn heads of `9 1` and ten of `1 1`. The ten small ones fit on the valve. `plan` places 2 of
   20, and `regroup` finds nothing better. Should it aim for the most heads?
5. **The hint to `regroup` doesn't say that it would leave other heads dry.** Give `supply 10`,
   `valves 1`, `head rose 2 1 roses` and `plan`, and then two lawn heads of `1 1` and `plan`. It says
   "Type regroup to place 1 more.", but `regroup` does that by taking the roses' only valve. It does
   list `rose: zone 1 -> no zone` and ask first.
6. **A comment after a head changes its planting and its run time.** After `depth 1 roses`, the line
   `head b 1 1 roses # by the gate` gets a valve of its own and runs for 30 minutes, not 60. If another
   head waters `roses`, there's no line about an unused depth either. Should such a `#` be refused?
7. **A question swallows the commands after it.** If a piped `change`, `move` or `supply` turns out to
   split a zone, a `save` on the next line is taken as the answer. Neither is done, the script goes on,
   and it exits with 1. In pasted text, the question took every later line, even a later `yes`.

Also, when `open` or `save` refuses a symbolic link, the file library prints advice of its own before
the error. For `open` that's about package.stet and `Path.any_links`, which a designer can't use.
