// Whole sessions that move, pin, split and remove heads, or set limits that move them.
import server/scenarios { CommandResult }
import ./tool { after_garden, garden_plan, with_tool }

test "a lower supply splits a zone only after a yes" with scenarios {
  with_tool(() => {
    question = "b: zone 1 -> zone 2\nSplit zone 1? (yes or no)\n"
    expect after_garden("supply 9\nno\nplan")
      == CommandResult { stdout: "{question}Nothing was changed.\n{garden_plan}" }
    expect after_garden("supply 9\nYes\nplan").stdout
      .starts_with("{question}Supply 9.00 gpm, 3 valves, rates within 10%.\nZone 1: 5.00 gpm")
    expect after_garden("supply 9\nplan\nplan") == CommandResult {
      exit_code: 1,
      stdout: question + garden_plan,
      stderr: "line 8: expected yes or no, so nothing was changed\n",
    }

    expect after_garden("supply 9").stderr == "line 7: the input ended before a yes or no\n"
  })
}

test "a move that fits needs no yes" with scenarios {
  with_tool(() => {
    expect after_garden("move A to 2") == CommandResult { stdout: "a: zone 1 -> zone 2\n" }
  })
}

test "every way of splitting a zone asks first" with scenarios {
  (line, moves) = each(
    ("split 1 b", "b: zone 1 -> zone 3"),
    ("move b to 3", "b: zone 1 -> zone 3"),
    ("pin b to 3", "b: zone 1 -> zone 3"),
    ("tolerance 0.05 in/h", "b: zone 1 -> zone 2"),
    ("move c to 1", "b: zone 1 -> zone 2\nc: zone 2 -> zone 1"),
    ("change b to 6 1.6", "b: 5.00 gpm, 1.60 in/h -> 6.00 gpm, 1.60 in/h\na: zone 1 -> zone 2"),
  )
  with_tool(() => {
    expect after_garden("{line}\nn\nplan") == CommandResult {
      stdout: "{moves}\nSplit zone 1? (yes or no)\nNothing was changed.\n{garden_plan}",
    }

    expect not after_garden("{line}\ny\nplan").stdout.contains("a, b")
  })
}

test "a pin holds until it's taken off" with scenarios {
  with_tool(() => {
    outcome = after_garden("pin c to 2\nvalves 1\nmove c to 3\nplan\nunpin c\nmove c to 3")
    expect outcome == CommandResult {
      exit_code: 1,
      stdout: garden_plan.replace(": c", ": c (pinned)") + "c: zone 2 -> zone 3\n",
      stderr: "line 8: c is pinned to zone 2, which would have no valve on the controller\n"
        + "line 9: c is pinned; unpin it first\n",
    }
  })
}

test "heads are removed together, or not at all" with scenarios {
  with_tool(() => {
    expect after_garden("remove a x\nplan") == CommandResult {
      exit_code: 1,
      stdout: garden_plan,
      stderr: "line 7: there's no head named x\n",
    }

    expect after_garden("remove a c a\nplan").stdout
      .ends_with(": b\n1 of 1 head placed, on 1 valve.\n")
  })
}

test "without a terminal, heads are picked by their numbers" with scenarios {
  with_tool(() => {
    list = """
      Heads to move to zone 2 (their numbers, or a blank line for none):
        1. a (5.00 gpm, 1.50 in/h, lawn) in zone 1
        2. b (5.00 gpm, 1.60 in/h, lawn) in zone 1

      """
    expect after_garden("move to 2\n2") == CommandResult { stdout: list + "b: zone 1 -> zone 2\n" }
    expect after_garden("move to 2\n\n")
      == CommandResult { stdout: list + "No heads were picked.\n" }
    expect after_garden("move to 2\n1 3").stderr == "line 8: expected numbers from 1 to 2, not 3\n"
    expect after_garden("move to 2\n0").stderr == "line 8: expected numbers from 1 to 2, not 0\n"
    expect after_garden("move to 2").stderr == "line 7: the input ended before heads were picked\n"
    expect after_garden("unpin").stderr == "line 7: there are no heads to unpin\n"
    expect after_garden("pin c to 2\nunpin\n1\nplan").stdout
      .ends_with("1. c (3.00 gpm, 1.60 in/h, lawn) pinned to zone 2\n{garden_plan}")
  })
}
