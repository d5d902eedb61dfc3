// These tests run the real main on a simulated machine.
import server/scenarios { CommandResult, run_command }

fn with_tool(scene: fn()) { scenarios.run(main, autostart: false, scene) }

// Zone 1 gets a and b, and is full. Zone 2 gets c, and valve 3 is free.
const garden = """
  supply 10
  valves 3
  head a 5 1.5 lawn
  head b 5 1.6 lawn
  head c 3 1.5 lawn
  plan
  """

const garden_plan = """
  Supply 10.00 gpm, 3 valves, rates within 10%.
  Zone 1: 10.00 gpm, 1.50 to 1.60 in/h, run 20 min
    lawn (0.50 in): a, b
  Zone 2: 3.00 gpm, 1.50 to 1.50 in/h, run 20 min
    lawn (0.50 in): c
  3 of 3 heads placed, on 2 valves.

  """

// Enters the garden and then these lines, and returns what the lines printed.
fn after_garden(lines: [u8]) -> CommandResult {
  outcome = run_command("", input: concat([garden, "\n", lines]))
  expect outcome.stdout.starts_with(garden_plan)
  CommandResult { ..outcome, stdout: outcome.stdout.trim_prefix(garden_plan) }
}

test "heads are grouped and printed, and nothing is read after quit" with scenarios {
  with_tool(() => { expect after_garden("quit\nplan\n") == CommandResult {} })
}

test "a planting's own depth outlasts a new standard one" with scenarios {
  with_tool(() => {
    printed = after_garden("head r 1 0.5 Roses\ndepth 1 roses\ndepth 0.25\nplan").stdout
    expect printed.contains("run 10 min\n  lawn (0.25 in): a, b\n")
    expect printed.contains("run 120 min\n  roses (1.00 in): r\n")
  })
}

test "a lower supply splits a zone only after a yes" with scenarios {
  with_tool(() => {
    question = "b: zone 1 -> zone 2\nSplit zone 1? (yes or no)\n"
    expect after_garden("supply 9\nno\nplan")
      == CommandResult { stdout: "{question}Nothing was changed.\n{garden_plan}" }
    expect after_garden("supply 9\nYes\nplan").stdout
      .starts_with("{question}Supply 9.00 gpm, 3 valves, rates within 10%.\nZone 1: 5.00 gpm")
    expect after_garden("supply 9\nplan\nplan") == CommandResult {
      exit_code: 1,
      stdout: question + garden_plan,
      stderr: "line 8: expected yes or no, so nothing was changed\n",
    }

    expect after_garden("supply 9").stderr == "line 7: the input ended before a yes or no\n"
  })
}

test "a move that fits needs no yes" with scenarios {
  with_tool(() => {
    expect after_garden("move A to 2") == CommandResult { stdout: "a: zone 1 -> zone 2\n" }
  })
}

test "every way of splitting a zone asks first" with scenarios {
  (line, moves) = each(
    ("split 1 b", "b: zone 1 -> zone 3"),
    ("move b to 3", "b: zone 1 -> zone 3"),
    ("pin b to 3", "b: zone 1 -> zone 3"),
    ("tolerance 0.05 in/h", "b: zone 1 -> zone 3"),
    ("move c to 1", "b: zone 1 -> zone 2\nc: zone 2 -> zone 1"),
  )
  with_tool(() => {
    expect after_garden("{line}\nn\nplan") == CommandResult {
      stdout: "{moves}\nSplit zone 1? (yes or no)\nNothing was changed.\n{garden_plan}",
    }

    expect not after_garden("{line}\ny\nplan").stdout.contains("a, b")
  })
}

test "a pin holds until it's taken off" with scenarios {
  with_tool(() => {
    outcome = after_garden("pin c to 2\nvalves 1\nmove c to 3\nplan\nunpin c\nmove c to 3")
    expect outcome == CommandResult {
      exit_code: 1,
      stdout: garden_plan.replace(": c", ": c (pinned)") + "c: zone 2 -> zone 3\n",
      stderr: "line 8: c is pinned to zone 2, which would have no valve on the controller\n"
        + "line 9: c is pinned; unpin it first\n",
    }
  })
}

test "heads are removed together, or not at all" with scenarios {
  with_tool(() => {
    expect after_garden("remove a x\nplan") == CommandResult {
      exit_code: 1,
      stdout: garden_plan,
      stderr: "line 7: there's no head named x\n",
    }

    expect after_garden("remove a c a\nplan").stdout
      .ends_with(": b\n1 of 1 head placed, on 1 valve.\n")
  })
}

test "a bad line is reported by its number, and changes nothing" with scenarios {
  with_tool(() => {
    lines = concat(["head A 1 1 lawn\nhead \u{1b}[2J 1 1 lawn\n", [0xff], "\nplan\r\n"])
    expect after_garden(lines) == CommandResult {
      exit_code: 1,
      stdout: garden_plan,
      stderr: "line 7: there's already a head named A\nline 8: the line has a control character\n"
        + "line 9: the line isn't UTF-8\n",
    }
  })
}

test "a plan needs the supply and the valves" with scenarios {
  with_tool(() => {
    expect run_command("", input: "plan\nsupply 1\nplan\n").stderr
      == "line 1: set the supply first, as in: supply 12\nline 3: set the valves first, as in: valves 6\n"
  })
}

test "help, and an argument" with scenarios {
  with_tool(() => {
    expect run_command("", input: "help").stdout.contains("head NAME GPM IN/H PLANTING")
    expect run_command("--help").stdout.contains("usage")
    expect run_command("garden.txt").exit_code == 2
  })
}
