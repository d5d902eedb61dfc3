# Reviews

## 2027-01-07, at 8c412a3

**No bug was found.**

### What was tried

All of it was with the built program.
- About 7,000 random sessions of 5 to 30 heads, with moves, pins, splits, changes, regrouping and new
  limits. A separate script checked each last plan's limits, flows, rate ranges and run times, that it
  lists every head once, and that saving and opening gives the same plan and file.
- The largest numbers, other ways to write a number, heads named `to`, `end`, `1` and `#1`, and
  plantings with 1,590 non-ASCII letters and with accents, through `save` and `open`.
- Files that are empty, doubled, in UTF-16, with CRLF or without a last newline. Links, folders, named
  pipes and the longest name. A file that's removed or replaced during a session. The program's output
  as its input.
- A real terminal: narrowing and marking in menus, pasted lines, Ctrl-C, Ctrl-D and a tiny window.
- Gardens that were built from a known grouping, and six sessions of 3,000 heads (8 seconds at most).

### For the owner to decide

Each of these is as README.md or NOTES.md allows, but could hurt a user. The worst is first.

1. **An ordinary garden can have heads left out although they all fit.** Give `supply 12`, `valves 8`,
   16 lawn heads of `3.7 1.6` and 24 of `1.5 1.6`. Two large heads and three small ones draw 11.90 gpm,
   so eight such zones hold all 40, and `move` accepts them. `plan` places 37, and `regroup` says "No
   better grouping was found." A designer might buy a larger controller for nothing. This was seen
   with as few as 3 zones and 23 heads, but never where each zone had a whole gpm to spare.
   Should the search do better, or the plan say when it gave up early?
2. **Ctrl-C at the `>` prompt loses unsaved changes without a question.** The same key safely declines
   a question. So with an unsaved design, type `quit` and press Ctrl-C twice: the first keeps the
   design, and the second ends the program. Should it ask, as Ctrl-D does?
3. **`quit` doesn't ask if the saved file has gone.** At a terminal, `save e`, then remove or overwrite
   e.zones from outside, then `quit`. It stops at once, though the session had the only copy.
   Should that count as unsaved?
4. **With too few valves, it can place far fewer heads than it could.** Give `supply 10`, `valves 1`,
   ten lawn heads of `9 1` and ten of `1 1`. The ten small ones fit on the valve. `plan` places 2 of
   20, and `regroup` finds nothing better. Should it aim for the most heads?
5. **The hint to `regroup` doesn't say that it would leave other heads dry.** Give `supply 10`,
   `valves 1`, `head rose 2 1 roses` and `plan`, and then two lawn heads of `1 1` and `plan`. It says
   "Type regroup to place 1 more.", but `regroup` does that by taking the roses' only valve. It does
   list `rose: zone 1 -> no zone` and ask first.
6. **A comment after a head changes its planting and its run time.** After `depth 1 roses`, the line
   `head b 1 1 roses # by the gate` gets a valve of its own and runs for 30 minutes, not 60. If another
   head waters `roses`, there's no line about an unused depth either. Should such a `#` be refused?
7. **A question swallows the commands after it.** If a piped `change`, `move` or `supply` turns out to
   split a zone, a `save` on the next line is taken as the answer. Neither is done, the script goes on,
   and it exits with 1. In pasted text, the question took every later line, even a later `yes`.

Also, when `open` or `save` refuses a symbolic link, the file library prints advice of its own before
the error. For `open` that's about package.stet and `Path.any_links`, which a designer can't use.

## 2027-01-07, second review, at efa0f5b

**One bug was found.**

### Bug: a paste loses commands that come after a question and its answer

**Input.** Make this text, which has 202 heads and answers its one question on the next line:

    { printf 'supply 10\nvalves 200\nhead a 4 1 lawn\nhead b 4 1 lawn\nplan\nsplit 1 b\nyes\n'
      seq -f 'head front%g 1.85 1.6 lawn' 200
      printf 'plan\nsave g\n'; } > paste.txt

Start the program in tmux, in a folder without g.zones, and paste the text with
`tmux load-buffer paste.txt; tmux paste-buffer -p`.

**The right answer** is `202 of 202 heads placed`, and 202 heads in g.zones, as when the text is piped
in. README.md says that commands may be pasted, if the heads are named and each question is followed
by its answer. SPEC.md says that every head is in a zone or is listed with a reason.

**What it did**, in 20 runs of 20:

    error: the line has a control character
    200 of 200 heads placed, on 42 valves.
    Saved g.zones.

front150 and front151, some 150 lines after the `yes`, are in neither the plan nor the file. The text
has no control character, and the error names no line, so the designer can't tell what's missing.
- The same paste was right in 20 runs of 20 without the `split` and the `yes`, with `TERM=dumb`, or
  with 140 front heads (under 4 KB). With 160 it failed every time, and once lost 78 heads.
- It depends on timing, and some other pastes of over 4 KB came through whole.
- A short paste fails too, if it reaches the terminal in pieces. On a pseudo-terminal with `TERM=xterm`,
  send the lines up to `split 1 b`, each ending in CR as Enter does. Once the question shows, send
  `yes\rhead c 1 1 lawn\rhead d 1 1 lawn\rsave g\r` in one write. The split is made, but neither head
  is added and nothing is saved. There's no error until the next command is typed, and that one is
  refused too. This happened in 3 runs of 3.

This isn't gap 7 above, where a question has no answer after it.

### What else was tried

All of it was with the built program, and none of it showed a bug.
- At a terminal: Ctrl-Z and `fg` at the prompt, in a menu and at a question. `bg`, a resized window,
  Ctrl-S, Ctrl-D in mid-line, a question taller than the screen, and nearly ten minutes of waiting.
- Files and folders that may not be read or written, with root's file privileges dropped. A file size
  limit, a hard link, 24 odd names, and a current folder that's linked, renamed or removed.
- Two sessions saving one file at once, 300 times. Each time one saved and the other was refused.
- Closed streams, a full output device, and a reader that stalls for over six minutes.
- 5,000 sessions of 7 to 12 heads with up to 3 pins, given the fewest valves that an exhaustive search
  needs. `plan` placed every head. So did `regroup` after planning a head at a time, and it gained
  just what its hint said.
- 3,000 heads in one zone, of 150 plantings, or with the tolerance widened and narrowed, and a `plan`
  after each of 200 heads (5 seconds at most).

### For the owner to decide

These are in addition to the seven above. The worst is first.

1. **A very long line at a terminal can remove the wrong head, without a word.** With heads h1 to
   h2000, paste one line that's `remove` and the names h1001 to h1700. Only its first 4,095 bytes
   arrive, and they end in `h1`. So h1 is removed, and h1682 to h1700 stay. The limit is the terminal's,
   and it takes hundreds of names to reach it. Should a typed line of that length be refused?
2. **After a refused `open`, a script goes on to edit and save the previous design.** Pipe in
   `open front`, `open bak` (for `back`), `remove a` and `save`. It reports line 2 and exits with 1,
   but a has gone from front.zones. Should a script stop there?
3. **`save` erases a file's comments without asking.** Add `# Keep the gate head off at night` to a
   file, and then `open` it and `save`. The note is gone, as is any head that was commented out.
   README.md does say so. Should it ask, or keep them?
4. **A mixed zone's plan doesn't show that it overwaters.** Give `depth 0.1 cactus`, `depth 1 lawn` and
   a head of `1 1` for each, and `move` the cactus into the lawn's zone. There's no warning, and the
   plan says `run 60 min` and `cactus (0.10 in)`, though the cactus gets 1.00 in. Should it say so?
