// These tests run the real main on a simulated machine.
import extra/tui
import server/scenarios {
  CommandResult, HostProcess, becomes_true, read_file, run_command, start_command, write_file,
}
import ./tool { after_garden, garden, garden_plan, run, with_tool }

test "heads are grouped and printed, and nothing is read after quit" with scenarios {
  with_tool(() => { expect after_garden("quit\nplan\n") == CommandResult {} })
}

test "a lower supply splits a zone only after a yes" with scenarios {
  with_tool(() => {
    question = "b: zone 1 -> zone 2\nSplit zone 1? (yes or no)\n"
    expect after_garden("supply 9\nno\nplan")
      == CommandResult { stdout: "{question}Nothing was changed.\n{garden_plan}" }
    expect after_garden("supply 9\nYes\nplan").stdout
      .starts_with("{question}Supply 9.00 gpm, 3 valves, rates within 10%.\nZone 1: 5.00 gpm")
    expect after_garden("supply 9\nplan\nplan") == CommandResult {
      exit_code: 1,
      stdout: question + garden_plan,
      stderr: "line 8: expected yes or no, so nothing was changed\n",
    }

    expect after_garden("supply 9").stderr == "line 7: the input ended before a yes or no\n"
  })
}

test "a move that fits needs no yes" with scenarios {
  with_tool(() => {
    expect after_garden("move A to 2") == CommandResult { stdout: "a: zone 1 -> zone 2\n" }
  })
}

test "every way of splitting a zone asks first" with scenarios {
  (line, moves) = each(
    ("split 1 b", "b: zone 1 -> zone 3"),
    ("move b to 3", "b: zone 1 -> zone 3"),
    ("pin b to 3", "b: zone 1 -> zone 3"),
    ("tolerance 0.05 in/h", "b: zone 1 -> zone 2"),
    ("move c to 1", "b: zone 1 -> zone 2\nc: zone 2 -> zone 1"),
    ("change b to 6 1.6", "b: 5.00 gpm, 1.60 in/h -> 6.00 gpm, 1.60 in/h\na: zone 1 -> zone 2"),
  )
  with_tool(() => {
    expect after_garden("{line}\nn\nplan") == CommandResult {
      stdout: "{moves}\nSplit zone 1? (yes or no)\nNothing was changed.\n{garden_plan}",
    }

    expect not after_garden("{line}\ny\nplan").stdout.contains("a, b")
  })
}

test "a pin holds until it's taken off" with scenarios {
  with_tool(() => {
    outcome = after_garden("pin c to 2\nvalves 1\nmove c to 3\nplan\nunpin c\nmove c to 3")
    expect outcome == CommandResult {
      exit_code: 1,
      stdout: garden_plan.replace(": c", ": c (pinned)") + "c: zone 2 -> zone 3\n",
      stderr: "line 8: c is pinned to zone 2, which would have no valve on the controller\n"
        + "line 9: c is pinned; unpin it first\n",
    }
  })
}

test "heads are removed together, or not at all" with scenarios {
  with_tool(() => {
    expect after_garden("remove a x\nplan") == CommandResult {
      exit_code: 1,
      stdout: garden_plan,
      stderr: "line 7: there's no head named x\n",
    }

    expect after_garden("remove a c a\nplan").stdout
      .ends_with(": b\n1 of 1 head placed, on 1 valve.\n")
  })
}

test "without a terminal, heads are picked by their numbers" with scenarios {
  with_tool(() => {
    list = """
      Heads to move to zone 2 (their numbers, or a blank line for none):
        1. a (5.00 gpm, 1.50 in/h, lawn) in zone 1
        2. b (5.00 gpm, 1.60 in/h, lawn) in zone 1

      """
    expect after_garden("move to 2\n2") == CommandResult { stdout: list + "b: zone 1 -> zone 2\n" }
    expect after_garden("move to 2\n\n")
      == CommandResult { stdout: list + "No heads were picked.\n" }
    expect after_garden("move to 2\n1 3").stderr == "line 8: expected numbers from 1 to 2, not 3\n"
    expect after_garden("move to 2\n0").stderr == "line 8: expected numbers from 1 to 2, not 0\n"
    expect after_garden("move to 2").stderr == "line 7: the input ended before heads were picked\n"
    expect after_garden("unpin").stderr == "line 7: there are no heads to unpin\n"
    expect after_garden("pin c to 2\nunpin\n1\nplan").stdout
      .ends_with("1. c (3.00 gpm, 1.60 in/h, lawn) pinned to zone 2\n{garden_plan}")
  })
}

fn screen(process: HostProcess) -> Text {
  var pane = tui.Pane.new(80, 24, 0)
  _ = pane.push(process.terminal_output().bytes)
  pane.frame(0).text()
}

// Types the keys, and waits for the screen to show the text.
fn press(process: HostProcess, keys: Str, expected: Str) {
  process.type_text(keys)
  expect becomes_true(1s, () => screen(process).contains(expected))
}

fn start_at_terminal(settings: Str = "") -> HostProcess {
  process = start_command(settings, has_terminal: true)
  press(process, garden.replace("\n", "\r") + "\r", "3 of 3 heads placed")
  process
}

test "at a terminal, heads are picked from a menu and a split is confirmed" with scenarios {
  with_tool(() => {
    process = start_at_terminal()
    press(process, "pin to 3\r", "c (3.00 gpm, 1.60 in/h, lawn) in zone 2")
    press(process, "\u{1b}[B \u{1b}[B \r", "Split zone 1? [y/N]")
    process.type_text("y\r")
    press(process, "plan\r", "b (pinned), c (pinned)")
    press(process, "quit\r", "Discard unsaved changes? [y/N]")
    process.type_text("y\r")
    expect process.wait_for_exit(1s) == 0
  })
}

test "at a terminal, heads to change are picked from a menu" with scenarios {
  with_tool(() => {
    process = start_at_terminal()
    press(process, "change to 1 1.5\r", "Heads to change")
    press(process, "\u{1b}[B \r", "b: 5.00 gpm, 1.60 in/h -> 1.00 gpm, 1.50 in/h")
    press(process, "plan\r", "Zone 1: 6.00 gpm, 1.50 to 1.50 in/h")
  })
}

test "at a terminal, Enter or Ctrl-C declines a split, and the session goes on" with scenarios {
  key = each("\r", "\u{3}")
  with_tool(() => {
    process = start_at_terminal()
    press(process, "split 1 b\r", "Split zone 1? [y/N]")
    press(process, key, "Nothing was changed.")
    press(process, "remove\r", "b (5.00 gpm, 1.60 in/h, lawn) in zone 1")
    press(process, " \u{3}", "No heads were picked.")
    press(process, "oops\r", "error: oops isn't a command")
    press(process, "quit\r", "Discard unsaved changes? [y/N]")
    process.type_text("y\r")
    expect process.wait_for_exit(1s) == 0
  })
}

test "at a terminal, no declines a split, and Esc picks nothing that was marked" with scenarios {
  with_tool(() => {
    process = start_at_terminal()
    press(process, "split 1 b\r", "Split zone 1? [y/N]")
    press(process, "no\r", "Nothing was changed.")
    press(process, "remove\r", "b (5.00 gpm, 1.60 in/h, lawn) in zone 1")
    press(process, " \u{1b}", "No heads were picked.")
  })
}

// The simulated terminal has no Ctrl-D between commands, and can't hang up. test/terminal.py tries
// those on a real one.
test "at a terminal, quit asks about unsaved changes, and only a yes stops" with scenarios {
  (settings, has_piped_output) = (each("", "TERM=dumb"), each(false, true))
  with_tool(() => {
    process = start_command(settings, has_piped_output: has_piped_output, has_terminal: true)
    press(process, "supply 1\rquit\r", "Discard unsaved changes?")
    process.type_text("no\r")
    expect process.wait_for_exit(1s) is none and process.stdout().contains("Nothing was changed.")

    for keys in ["quit\r", "\r", "quit\r"] {
      process.type_text(keys)
      expect process.wait_for_exit(1s) is none
    }

    process.type_text("yes\r")
    expect process.wait_for_exit(1s) == 0
  })
}

test "at a terminal, a design with no unsaved change is left without a question" with scenarios {
  lines = each("", "depth 2\rdepth 0.5\r", "supply 1\rsave a\r", "open b\r")
  is_quit = each(true, false)
  with_tool(() => {
    write_file("b.zones", "supply 1\nend\n")
    process = start_command("", has_terminal: true)
    process.type_text(lines)
    if is_quit { process.type_text("quit\r") } else { process.close_input() }
    expect process.wait_for_exit(1s) == 0
  })
}

test "at a terminal, save and open ask as a split does" with scenarios {
  (line, question) = each(("save b", "Replace b.zones?"), ("open b", "Discard unsaved changes?"))
  with_tool(() => {
    write_file("b.zones", "end\n")
    process = start_at_terminal()
    press(process, "{line}\r", "{question} [y/N]")
    press(process, "\r", "Nothing was changed.")
    expect read_file("b.zones") == "end\n"
  })
}

test "a terminal that can't draw gets plain lines" with scenarios {
  with_tool(() => {
    process = start_at_terminal("TERM=dumb")
    press(process, "split 1\r", "2. b (5.00 gpm")
    press(process, "2\r", "Split zone 1? (yes or no)")
    press(process, "yes\rplan\r", "Zone 3: 5.00 gpm")
  })
}

test "a terminal that can't draw is asked about a split while the plan goes to a file"
    with scenarios {
  with_tool(() => {
    process = start_command("TERM=dumb", has_piped_output: true, has_terminal: true)
    press(process, garden.replace("\n", "\r") + "\rsplit 1 b\r", "Split zone 1? (yes or no)")
  })
}

test "whoever types sees each question, whatever the terminal and the output" with scenarios {
  (settings, has_piped_output) = (each("", "TERM=dumb"), each(false, true))
  (line, question) = each(
    ("split 1 b", "b: zone 1 -> zone 3"),
    ("supply 9", "Split zone 1?"),
    ("remove", "Heads to remove"),
    ("move to 2", "b (5.00 gpm, 1.60 in/h, lawn) in zone 1"),
  )
  with_tool(() => {
    process = start_command(settings, has_piped_output: has_piped_output, has_terminal: true)
    press(process, garden.replace("\n", "\r") + "\r{line}\r", question)
  })
}

test "a bad line is reported by its number, and changes nothing" with scenarios {
  with_tool(() => {
    lines = concat(["head A 1 1 lawn\nhead \u{1b}[2J 1 1 lawn\n", [0xff], "\nplan\r\n"])
    expect after_garden(lines) == CommandResult {
      exit_code: 1,
      stdout: garden_plan,
      stderr: "line 7: there's already a head named A\nline 8: the line has a control character\n"
        + "line 9: the line isn't UTF-8\n",
    }
  })
}

test "blank lines and comments are skipped between commands, but aren't a yes" with scenarios {
  skipped = each("", "# yes")
  with_tool(() => {
    expect after_garden("{skipped}\nplan") == CommandResult { stdout: garden_plan }
    expect after_garden("split 1 b\n{skipped}\nplan") == CommandResult {
      exit_code: 1,
      stdout: "b: zone 1 -> zone 3\nSplit zone 1? (yes or no)\n{garden_plan}",
      stderr: "line 8: expected yes or no, so nothing was changed\n",
    }
  })
}

test "help, and an argument" with scenarios {
  with_tool(() => {
    expect run("help").stdout.contains("head NAME GPM IN/H PLANTING")
    expect run("help").stdout.contains("\nchange [HEAD...] to GPM IN/H ")
    expect run("help").stdout.contains("\ndepth default PLANTING ")
    expect run("help").stdout.contains(each("\nsave [NAME] ", "\nopen NAME "))
    expect run_command("--help").stdout.contains("usage")
    expect run_command("garden.txt").exit_code == 2
  })
}
