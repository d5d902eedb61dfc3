// Whole sessions that save and open files, on a simulated machine.
import sim
import tasks
import server/scenarios {
  CommandResult, HostProcess, check_all_or_nothing, main_host, read_file, run_command,
  start_command, write_file,
}
import ./main

fn with_tool(scene: fn()) { scenarios.run(main.main, autostart: false, scene) }

fn run(lines: Str) -> CommandResult { run_command("", input: lines) }

// Sends lines to a session that goes on, and returns what they print.
fn send(process: HostProcess, lines: Str) -> Text {
  printed = process.stdout().size
  process.type_text("{lines}\n")
  _ = tasks.sleep(1m)  // Time is simulated, so this just lets the program get to its next read.
  process.stdout()[printed..]
}

const blank_file = "tolerance 10%\ndepth 0.50\nend\n"

const smith_lines = """
  supply 10
  valves 4
  tolerance 12.5%
  depth 1 Roses
  head f1 3.7 1.6 Front Lawn
  head f2 1.85 1.5 front lawn
  head r1 0.6 0.8 roses
  head big 14 0.5 front lawn
  move f1 f2 to 1
  pin r1 to 3

  """

const smith_file = """
  supply 10.00
  valves 4
  tolerance 12.5%
  depth 0.50
  depth 1.00 roses
  head f1 3.70 1.60 front lawn
  head f2 1.85 1.50 front lawn
  head r1 0.60 0.80 roses
  head big 14.00 0.50 front lawn
  zone 1 f1 f2
  zone 3 r1
  pinned r1
  end

  """

const smith_plan = """
  Supply 10.00 gpm, 4 valves, rates within 12.5%.
  Zone 1: 5.55 gpm, 1.50 to 1.60 in/h, run 20 min
    front lawn (0.50 in): f1, f2
  Zone 3: 0.60 gpm, 0.80 to 0.80 in/h, run 75 min
    roses (1.00 in): r1 (pinned)
  Couldn't be placed:
    big (14.00 gpm, 0.50 in/h, front lawn): it needs more than the whole supply
  3 of 4 heads placed, on 2 valves.

  """

test "save writes the whole design" with scenarios {
  with_tool(() => {
    moves = "f1: no zone -> zone 1\nf2: no zone -> zone 1\nr1: no zone -> zone 3\n"
    expect run(smith_lines + "save smith\nplan\n")
      == CommandResult { stdout: "{moves}Saved smith.zones.\n{smith_plan}" }
    expect read_file("smith.zones") == smith_file
  })
}

test "what's unset has no line, and a new head is saved without a zone" with scenarios {
  with_tool(() => {
    _ = run("save blank\nsupply 2\nvalves 1\nhead a 1 1 lawn\nsave new")
    expect read_file("blank.zones") == blank_file
    expect read_file("new.zones")
      == "supply 2.00\nvalves 1\ntolerance 10%\ndepth 0.50\nhead a 1.00 1.00 lawn\nend\n"
  })
}

test "only the file that was last saved is replaced without a yes" with scenarios {
  with_tool(() => {
    write_file("a.zones", "notes")
    question = "Replace a.zones? (yes or no)\n"
    expect run("save a\nno\nsave a\nmaybe\nsave") == CommandResult {
      exit_code: 1,
      stdout: "{question}Nothing was changed.\n{question}",
      stderr: "line 4: expected yes or no, so nothing was changed\n"
        + "line 5: nothing has been saved or opened yet, so give a name: save NAME\n",
    }

    expect read_file("a.zones") == "notes"

    // b.zones has the same contents as a.zones, but isn't the same file.
    saved = "Saved a.zones.\n"
    expect run("save a\nyes\nsave\nsave a.zones\nsave b\nsave a\ny") == CommandResult {
      stdout: "{question}{saved}{saved}{saved}Saved b.zones.\n{question}{saved}",
    }

    expect read_file("a.zones") == blank_file
  })
}

test "a file that has changed since is asked about, and one that's gone isn't" with scenarios {
  with_tool(() => {
    process = start_command("")
    expect send(process, "save a") == "Saved a.zones.\n"
    write_file("a.zones", blank_file + "# mine\n")
    expect send(process, "save\nno") == "Replace a.zones? (yes or no)\nNothing was changed.\n"
    expect read_file("a.zones") == blank_file + "# mine\n"

    write_file("a.zones", blank_file)
    expect send(process, "save") == "Saved a.zones.\n"
    main_host().edit_disk(disk => { disk.files.clear() })
    expect send(process, "save") == "Saved a.zones.\n"
    expect read_file("a.zones") == blank_file
  })
}

test "a save that fails is refused, and changes neither the file nor which is last" with scenarios {
  with_tool(() => {
    process = start_command("")
    write_file("folder.zones/x", "")
    _ = send(process, "save a\nsupply 1\nsave folder")
    main_host().edit_disk(disk => { disk.free_bytes = 0 })
    expect send(process, "save\nsave b") == ""
    expect read_file("a.zones") == blank_file and read_file("b.zones") is none

    main_host().edit_disk(disk => { disk.free_bytes = 1_000_000 })
    expect send(process, "save") == "Saved a.zones.\n"
    process.close_input()
    expect process.wait_for_exit(1s) == 1
    expect process.stderr().lines() == [
      "line 3: can't save folder.zones: it's a folder",
      "line 4: can't save a.zones: the disk is full",
      "line 5: can't save b.zones: the disk is full",
    ]
  })
}

test "a crash or a failing disk leaves the old file or the new one" with scenarios {
  // A second run finds new.zones there, and needs the yes.
  lines = each("save smith\nyes\n", "save new\nyes\n")
  with_tool(() => {
    write_file("smith.zones", blank_file)
    check_all_or_nothing("", input: smith_lines + lines)
  })
}

test "of two sessions that save a new name at once, only one gets it without a yes" with scenarios {
  operation = each(1..=30)
  with_tool(() => {
    (first, second) = sim.pause_at_file_operation(
      operation,
      1m,
      () => run("supply 1\nsave a\nno"),
      _ => run("supply 2\nsave a\nno"),
    )

    if operation == 30 { expect second is none }  // So no operation was left out.
    is_first = first.stdout.contains("Saved")
    expect is_first != (second?.stdout.contains("Saved") else false)
    expect read_file("a.zones") == "supply {if is_first { 1 } else { 2 }}.00\n{blank_file}"
  })
}
