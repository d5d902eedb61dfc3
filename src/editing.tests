// Whole sessions that move, pin, split and remove heads, or set limits that move them.
import server/scenarios { CommandResult }
import ./tool { after_garden, check_session, garden_plan, with_tool }

test "a lower supply splits a zone only after a yes" with scenarios {
  with_tool(() => {
    question = "b: zone 1 -> zone 2\nSplit zone 1? (yes or no)\n"
    expect after_garden("supply 9\nno\nplan")
      == CommandResult { stdout: "{question}Nothing was changed.\n{garden_plan}" }
    expect after_garden("supply 9\nYes\nplan").stdout
      .starts_with("{question}Supply 9.00 gpm, 3 valves, rates within 10%.\nZone 1: 5.00 gpm")
    expect after_garden("supply 9\nplan\nplan") == CommandResult {
      exit_code: 1,
      stdout: question + garden_plan,
      stderr: "line 8: expected yes or no, so nothing was changed\n",
    }

    expect after_garden("supply 9").stderr == "line 7: the input ended before a yes or no\n"
  })
}

test "a move that fits needs no yes" with scenarios {
  with_tool(() => {
    expect after_garden("move A to 2") == CommandResult { stdout: "a: zone 1 -> zone 2\n" }
  })
}

test "every way of splitting a zone asks first" with scenarios {
  (line, moves) = each(
    ("split 1 b", "b: zone 1 -> zone 3"),
    ("move b to 3", "b: zone 1 -> zone 3"),
    ("pin b to 3", "b: zone 1 -> zone 3"),
    ("tolerance 0.05 in/h", "b: zone 1 -> zone 2"),
    ("move c to 1", "b: zone 1 -> zone 2\nc: zone 2 -> zone 1"),
    ("change b to 6 1.6", "b: 5.00 gpm, 1.60 in/h -> 6.00 gpm, 1.60 in/h\na: zone 1 -> zone 2"),
  )
  with_tool(() => {
    expect after_garden("{line}\nn\nplan") == CommandResult {
      stdout: "{moves}\nSplit zone 1? (yes or no)\nNothing was changed.\n{garden_plan}",
    }

    expect not after_garden("{line}\ny\nplan").stdout.contains("a, b")
  })
}

test "a pin holds until it's taken off" with scenarios {
  with_tool(() => {
    outcome = after_garden("pin c to 2\nvalves 1\nmove c to 3\nplan\nunpin c\nmove c to 3")
    expect outcome == CommandResult {
      exit_code: 1,
      stdout: garden_plan.replace(": c", ": c (pinned)") + "c: zone 2 -> zone 3\n",
      stderr: "line 8: c is pinned to zone 2, which would have no valve on the controller\n"
        + "line 9: c is pinned; unpin it first\n",
    }
  })
}

test "heads are removed together, or not at all" with scenarios {
  with_tool(() => {
    expect after_garden("remove a x\nplan") == CommandResult {
      exit_code: 1,
      stdout: garden_plan,
      stderr: "line 7: there's no head named x\n",
    }

    expect after_garden("remove a c a\nplan").stdout
      .ends_with(": b\n1 of 1 head placed, on 1 valve.\n")
  })
}

test "without a terminal, heads are picked by their numbers" with scenarios {
  with_tool(() => {
    list = """
      Heads to move to zone 2 (their numbers, or a blank line for none):
        1. a (5.00 gpm, 1.50 in/h, lawn) in zone 1
        2. b (5.00 gpm, 1.60 in/h, lawn) in zone 1

      """
    expect after_garden("move to 2\n2") == CommandResult { stdout: list + "b: zone 1 -> zone 2\n" }
    expect after_garden("move to 2\n\n")
      == CommandResult { stdout: list + "No heads were picked.\n" }
    expect after_garden("move to 2\n1 3").stderr == "line 8: expected numbers from 1 to 2, not 3\n"
    expect after_garden("move to 2\n0").stderr == "line 8: expected numbers from 1 to 2, not 0\n"
    expect after_garden("move to 2").stderr == "line 7: the input ended before heads were picked\n"
    expect after_garden("unpin").stderr == "line 7: there are no heads to unpin\n"
    expect after_garden("pin c to 2\nunpin\n1\nplan").stdout
      .ends_with("1. c (3.00 gpm, 1.60 in/h, lawn) pinned to zone 2\n{garden_plan}")
  })
}

test "each command's list offers just the heads that it can act on" with scenarios {
  file = """
    supply 10
    valves 2
    head a 1 1 lawn
    head b 2 1 lawn
    head c 3 1 lawn
    head d 4 1 lawn
    zone 1 a b c
    pinned a
    end
    """
  lines = """
    open list
    split 1
    2
    yes
    pin to 2
    3
    unpin
    1
    move to 1
    3
    move to 1
    1
    remove
    1 1
    plan
    """
  printed = """
    Opened list.zones.
    Heads to split from zone 1 (their numbers, or a blank line for none):
      1. b (2.00 gpm, 1.00 in/h, lawn) in zone 1
      2. c (3.00 gpm, 1.00 in/h, lawn) in zone 1
    c: zone 1 -> zone 2
    Split zone 1? (yes or no)
    Heads to pin to zone 2 (their numbers, or a blank line for none):
      1. a (1.00 gpm, 1.00 in/h, lawn) pinned to zone 1
      2. b (2.00 gpm, 1.00 in/h, lawn) in zone 1
      3. c (3.00 gpm, 1.00 in/h, lawn) in zone 2
      4. d (4.00 gpm, 1.00 in/h, lawn) in no zone
    Heads to unpin (their numbers, or a blank line for none):
      1. a (1.00 gpm, 1.00 in/h, lawn) pinned to zone 1
      2. c (3.00 gpm, 1.00 in/h, lawn) pinned to zone 2
    Heads to move to zone 1 (their numbers, or a blank line for none):
      1. d (4.00 gpm, 1.00 in/h, lawn) in no zone
    Heads to move to zone 1 (their numbers, or a blank line for none):
      1. d (4.00 gpm, 1.00 in/h, lawn) in no zone
    d: no zone -> zone 1
    Heads to remove (their numbers, or a blank line for none):
      1. a (1.00 gpm, 1.00 in/h, lawn) in zone 1
      2. b (2.00 gpm, 1.00 in/h, lawn) in zone 1
      3. c (3.00 gpm, 1.00 in/h, lawn) pinned to zone 2
      4. d (4.00 gpm, 1.00 in/h, lawn) in zone 1
    Supply 10.00 gpm, 2 valves, rates within 10%.
    Zone 1: 6.00 gpm, 1.00 to 1.00 in/h, run 30 min
      lawn (0.50 in): b, d
    Zone 2: 3.00 gpm, 1.00 to 1.00 in/h, run 30 min
      lawn (0.50 in): c (pinned)
    3 of 3 heads placed, on 2 valves.
    """
  errors: List<Text> = ["line 10: expected numbers from 1 to 1, not 3"]
  check_session(lines, printed, errors, files: [("list.zones", file)])
}

test "tighter limits push heads out after a yes, but not a pinned one" with scenarios {
  file = """
    supply 10
    valves 3
    head a 2 1.5 lawn
    head b 2 1.6 lawn
    head c 2 1.55 lawn
    head r1 1 0.8 roses
    zone 1 a b c
    zone 3 r1
    pinned r1
    end
    """
  lines = """
    open tight
    tolerance 0.05 in/h
    yes
    valves 2
    unpin r1
    valves 2
    yes
    plan
    split 1 a
    """
  printed = """
    Opened tight.zones.
    b: zone 1 -> zone 2
    Split zone 1? (yes or no)
    r1: zone 3 -> no zone
    Split zone 3? (yes or no)
    Supply 10.00 gpm, 2 valves, rates within 0.05 in/h.
    Zone 1: 4.00 gpm, 1.50 to 1.55 in/h, run 20 min
      lawn (0.50 in): a, c
    Zone 2: 2.00 gpm, 1.60 to 1.60 in/h, run 19 min
      lawn (0.50 in): b
    Couldn't be placed:
      r1 (1.00 gpm, 0.80 in/h, roses): no valve is free, and no zone waters its planting
    3 of 4 heads placed, on 2 valves.
    """
  errors: List<Text> = [
    "line 4: r1 is pinned to zone 3, which would have no valve on the controller",
    "line 9: a split needs a free valve, and there's none",
  ]
  check_session(lines, printed, errors, files: [("tight.zones", file)])
}
