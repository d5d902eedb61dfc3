// Whole sessions that are typed at a simulated terminal, with its menus and questions.
import extra/tui
import server/scenarios { HostProcess, becomes_true, read_file, start_command, write_file }
import ./tool { garden, with_tool }

fn screen(process: HostProcess) -> Text {
  var pane = tui.Pane.new(80, 24, 0)
  _ = pane.push(process.terminal_output().bytes)
  pane.frame(0).text()
}

// Types the keys, and waits for the screen to show the text.
fn press(process: HostProcess, keys: Str, expected: Str) {
  process.type_text(keys)
  expect becomes_true(1s, () => screen(process).contains(expected))
}

fn start_at_terminal(settings: Str = "") -> HostProcess {
  process = start_command(settings, has_terminal: true)
  press(process, garden.replace("\n", "\r") + "\r", "3 of 3 heads placed")
  process
}

test "at a terminal, heads are picked from a menu and a split is confirmed" with scenarios {
  with_tool(() => {
    process = start_at_terminal()
    press(process, "pin to 3\r", "c (3.00 gpm, 1.60 in/h, lawn) in zone 2")
    press(process, "\u{1b}[B \u{1b}[B \r", "Split zone 1? [y/N]")
    process.type_text("y\r")
    press(process, "plan\r", "b (pinned), c (pinned)")
    press(process, "quit\r", "Discard unsaved changes? [y/N]")
    process.type_text("y\r")
    expect process.wait_for_exit(1s) == 0
  })
}

test "at a terminal, heads to change are picked from a menu" with scenarios {
  with_tool(() => {
    process = start_at_terminal()
    press(process, "change to 1 1.5\r", "Heads to change")
    press(process, "\u{1b}[B \r", "b: 5.00 gpm, 1.60 in/h -> 1.00 gpm, 1.50 in/h")
    press(process, "plan\r", "Zone 1: 6.00 gpm, 1.50 to 1.50 in/h")
  })
}

test "at a terminal, Enter or Ctrl-C declines a split, and the session goes on" with scenarios {
  key = each("\r", "\u{3}")
  with_tool(() => {
    process = start_at_terminal()
    press(process, "split 1 b\r", "Split zone 1? [y/N]")
    press(process, key, "Nothing was changed.")
    press(process, "remove\r", "b (5.00 gpm, 1.60 in/h, lawn) in zone 1")
    press(process, " \u{3}", "No heads were picked.")
    press(process, "oops\r", "error: oops isn't a command")
    press(process, "quit\r", "Discard unsaved changes? [y/N]")
    process.type_text("y\r")
    expect process.wait_for_exit(1s) == 0
  })
}

test "at a terminal, no declines a split, and Esc picks nothing that was marked" with scenarios {
  with_tool(() => {
    process = start_at_terminal()
    press(process, "split 1 b\r", "Split zone 1? [y/N]")
    press(process, "no\r", "Nothing was changed.")
    press(process, "remove\r", "b (5.00 gpm, 1.60 in/h, lawn) in zone 1")
    press(process, " \u{1b}", "No heads were picked.")
  })
}

// The simulated terminal has no Ctrl-D between commands, and can't hang up. test/terminal.py tries
// those on a real one.
test "at a terminal, quit asks about unsaved changes, and only a yes stops" with scenarios {
  (settings, has_piped_output) = (each("", "TERM=dumb"), each(false, true))
  with_tool(() => {
    process = start_command(settings, has_piped_output: has_piped_output, has_terminal: true)
    press(process, "supply 1\rquit\r", "Discard unsaved changes?")
    process.type_text("no\r")
    expect process.wait_for_exit(1s) is none and process.stdout().contains("Nothing was changed.")

    for keys in ["quit\r", "\r", "quit\r"] {
      process.type_text(keys)
      expect process.wait_for_exit(1s) is none
    }

    process.type_text("yes\r")
    expect process.wait_for_exit(1s) == 0
  })
}

test "at a terminal, a design with no unsaved change is left without a question" with scenarios {
  lines = each("", "depth 2\rdepth 0.5\r", "supply 1\rsave a\r", "open b\r")
  is_quit = each(true, false)
  with_tool(() => {
    write_file("b.zones", "supply 1\nend\n")
    process = start_command("", has_terminal: true)
    process.type_text(lines)
    if is_quit { process.type_text("quit\r") } else { process.close_input() }
    expect process.wait_for_exit(1s) == 0
  })
}

test "at a terminal, save and open ask as a split does" with scenarios {
  (line, question) = each(("save b", "Replace b.zones?"), ("open b", "Discard unsaved changes?"))
  with_tool(() => {
    write_file("b.zones", "end\n")
    process = start_at_terminal()
    press(process, "{line}\r", "{question} [y/N]")
    press(process, "\r", "Nothing was changed.")
    expect read_file("b.zones") == "end\n"
  })
}

test "a terminal that can't draw gets plain lines" with scenarios {
  with_tool(() => {
    process = start_at_terminal("TERM=dumb")
    press(process, "split 1\r", "2. b (5.00 gpm")
    press(process, "2\r", "Split zone 1? (yes or no)")
    press(process, "yes\rplan\r", "Zone 3: 5.00 gpm")
  })
}

test "a terminal that can't draw is asked about a split while the plan goes to a file"
    with scenarios {
  with_tool(() => {
    process = start_command("TERM=dumb", has_piped_output: true, has_terminal: true)
    press(process, garden.replace("\n", "\r") + "\rsplit 1 b\r", "Split zone 1? (yes or no)")
  })
}

test "whoever types sees each question, whatever the terminal and the output" with scenarios {
  (settings, has_piped_output) = (each("", "TERM=dumb"), each(false, true))
  (line, question) = each(
    ("split 1 b", "b: zone 1 -> zone 3"),
    ("supply 9", "Split zone 1?"),
    ("remove", "Heads to remove"),
    ("move to 2", "b (5.00 gpm, 1.60 in/h, lawn) in zone 1"),
  )
  with_tool(() => {
    process = start_command(settings, has_piped_output: has_piped_output, has_terminal: true)
    press(process, garden.replace("\n", "\r") + "\r{line}\r", question)
  })
}
