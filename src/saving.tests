// Whole sessions that save and open files, on a simulated machine.
import sim
import server/scenarios {
  CommandResult, check_all_or_nothing, main_host, read_file, start_command, write_file,
}
import ./tool { run, send, with_tool }

const blank_file = "tolerance 10%\ndepth 0.50\nend\n"

const smith_lines = """
  supply 10
  valves 4
  tolerance 12.5%
  depth 1 Roses
  head f1 3.7 1.6 Front Lawn
  head f2 1.85 1.5 front lawn
  head r1 0.6 0.8 roses
  head big 14 0.5 front lawn
  move f1 f2 to 1
  pin r1 to 3

  """

const smith_file = """
  supply 10.00
  valves 4
  tolerance 12.5%
  depth 0.50
  depth 1.00 roses
  head f1 3.70 1.60 front lawn
  head f2 1.85 1.50 front lawn
  head r1 0.60 0.80 roses
  head big 14.00 0.50 front lawn
  zone 1 f1 f2
  zone 3 r1
  pinned r1
  end

  """

const smith_plan = """
  Supply 10.00 gpm, 4 valves, rates within 12.5%.
  Zone 1: 5.55 gpm, 1.50 to 1.60 in/h, run 20 min
    front lawn (0.50 in): f1, f2
  Zone 3: 0.60 gpm, 0.80 to 0.80 in/h, run 75 min
    roses (1.00 in): r1 (pinned)
  Couldn't be placed:
    big (14.00 gpm, 0.50 in/h, front lawn): it needs more than the whole supply
  3 of 4 heads placed, on 2 valves.

  """

test "save writes the whole design" with scenarios {
  with_tool(() => {
    moves = "f1: no zone -> zone 1\nf2: no zone -> zone 1\nr1: no zone -> zone 3\n"
    expect run(smith_lines + "save smith\nplan\n")
      == CommandResult { stdout: "{moves}Saved smith.zones.\n{smith_plan}" }
    expect read_file("smith.zones") == smith_file
  })
}

test "what's unset has no line, and a new head is saved without a zone" with scenarios {
  with_tool(() => {
    _ = run("save blank\nsupply 2\nvalves 1\nhead a 1 1 lawn\nsave new")
    expect read_file("blank.zones") == blank_file
    expect read_file("new.zones")
      == "supply 2.00\nvalves 1\ntolerance 10%\ndepth 0.50\nhead a 1.00 1.00 lawn\nend\n"
  })
}

test "only the file that was last saved is replaced without a yes" with scenarios {
  with_tool(() => {
    write_file("a.zones", "notes")
    question = "Replace a.zones? (yes or no)\n"
    expect run("save a\nno\nsave a\nmaybe\nsave") == CommandResult {
      exit_code: 1,
      stdout: "{question}Nothing was changed.\n{question}",
      stderr: "line 4: expected yes or no, so nothing was changed\n" + "line 5: {needs_name}\n",
    }

    expect read_file("a.zones") == "notes"

    // b.zones has the same contents as a.zones, but isn't the same file.
    saved = "Saved a.zones.\n"
    expect run("save a\nyes\nsave\nsave a.zones\nsave b\nsave a\ny") == CommandResult {
      stdout: "{question}{saved}{saved}{saved}Saved b.zones.\n{question}{saved}",
    }

    expect read_file("a.zones") == blank_file
  })
}

test "a file that has changed since is asked about, and one that's gone isn't" with scenarios {
  with_tool(() => {
    process = start_command("")
    expect send(process, "save a").text == "Saved a.zones.\n"
    write_file("a.zones", blank_file + "# mine\n")
    expect send(process, "save\nno").text == "Replace a.zones? (yes or no)\nNothing was changed.\n"
    expect read_file("a.zones") == blank_file + "# mine\n"

    write_file("a.zones", blank_file)
    expect send(process, "save").text == "Saved a.zones.\n"
    main_host().edit_disk(disk => { disk.files.clear() })
    expect send(process, "save").text == "Saved a.zones.\n"
    expect read_file("a.zones") == blank_file
  })
}

test "a save that fails is refused, and changes neither the file nor which is last" with scenarios {
  with_tool(() => {
    process = start_command("")
    write_file("folder.zones/x", "")
    _ = send(process, "save a\nsupply 1\nsave folder")
    main_host().edit_disk(disk => { disk.free_bytes = 0 })
    expect send(process, "save a\nsave b").text == ""
    expect read_file("a.zones") == blank_file and read_file("b.zones") is none

    main_host().edit_disk(disk => { disk.free_bytes = 1_000_000 })
    expect send(process, "save a").text == "Saved a.zones.\n"
    process.close_input()
    expect process.wait_for_exit(1s) == 1
    expect process.stderr().lines() == [
      "line 3: can't save folder.zones: it's a folder",
      "line 4: can't save a.zones: the disk is full",
      "line 5: can't save b.zones: the disk is full",
    ]
  })
}

test "a crash or a failing disk leaves the old file or the new one" with scenarios {
  set_time_limit(120s)

  // A second run finds new.zones there, and needs the yes.
  lines = each("save smith\nyes\n", "save new\nyes\n")
  with_tool(() => {
    write_file("smith.zones", blank_file)
    check_all_or_nothing("", input: smith_lines + lines)
  })
}

test "of two sessions that save a new name at once, only one gets it without a yes" with scenarios {
  operation = each(1..=30)
  with_tool(() => {
    (first, second) = sim.pause_at_file_operation(
      operation,
      1m,
      () => run("supply 1\nsave a\nno"),
      _ => run("supply 2\nsave a\nno"),
    )

    if operation == 30 { expect second is none }  // So no operation was left out.
    is_first = first.stdout.contains("Saved")
    expect is_first != (second?.stdout.contains("Saved") else false)
    expect read_file("a.zones") == "supply {if is_first { 1 } else { 2 }}.00\n{blank_file}"
  })
}

test "an opened design is planned and edited as it was, and save alone goes back to its file"
    with scenarios {
  printed = """
    f2: zone 1 -> zone 2
    Split zone 1? (yes or no)
    Saved smith.zones.
    Opened smith.zones.
    Supply 5.00 gpm, 4 valves, rates within 12.5%.
    Zone 1: 3.70 gpm, 1.60 to 1.60 in/h, run 19 min
      front lawn (0.50 in): f1
    Zone 2: 1.85 gpm, 1.50 to 1.50 in/h, run 20 min
      front lawn (0.50 in): f2
    Zone 3: 0.60 gpm, 0.80 to 0.80 in/h, run 75 min
      roses (1.00 in): r1 (pinned)
    Couldn't be placed:
      big (14.00 gpm, 0.50 in/h, front lawn): it needs more than the whole supply
    3 of 4 heads placed, on 3 valves.

    """
  with_tool(() => {
    _ = run(smith_lines + "save smith")
    expect run("open smith\nplan\nmove r1 to 2\nsupply 5\nyes\nsave\nopen smith.zones\nplan\n")
      == CommandResult {
        exit_code: 1,
        stdout: "Opened smith.zones.\n{smith_plan}f2: zone 1 -> zone 2\nSplit zone 1? (yes or no)\n"
          + discard,
        stderr: "line 3: r1 is pinned; unpin it first\nline 6: {needs_name}\n"
          + "line 8: expected yes or no, so nothing was changed\n",
      }

    expect run("open smith\nplan\nsupply 5\nyes\nsave\nopen smith.zones\nmove r1 to 2\nplan\n")
      == CommandResult {
        exit_code: 1,
        stdout: "Opened smith.zones.\n{smith_plan}{printed}",
        stderr: "line 7: r1 is pinned; unpin it first\n",
      }
  })
}

test "a file that was written by hand opens, mixed zone and all" with scenarios {
  file = """
    # The Lee garden
    zone 4 END to
    pinned to

    depth 3 vines
    head end 6 1 Lawn
    head to 4 1.2 roses
    head a 1 1 lawn
    head b 1 1 lawn
    head new 2 0.4 beds
    zone 2 a
    zone 5 b
    pinned a
    depth 2 roses
    depth 1 ferns
    tolerance 0.2 in/h
    valves 5
    supply 10
    end

    # last edited in May

    """
  printed = """
    Opened Lee.zones.
    Saved copy.zones.
    Opened copy.zones.
    new: no zone -> zone 1
    Supply 10.00 gpm, 5 valves, rates within 0.20 in/h.
    Zone 1: 2.00 gpm, 0.40 to 0.40 in/h, run 75 min
      beds (0.50 in): new
    Zone 2: 1.00 gpm, 1.00 to 1.00 in/h, run 30 min
      lawn (0.50 in): a (pinned)
    Zone 4: 10.00 gpm, 1.00 to 1.20 in/h, run 100 min
      lawn (0.50 in): end
      roses (2.00 in): to (pinned)
    Zone 5: 1.00 gpm, 1.00 to 1.00 in/h, run 30 min
      lawn (0.50 in): b
    5 of 5 heads placed, on 4 valves.
    No head waters "vines", so its depth of 3.00 in isn't used.
    No head waters "ferns", so its depth of 1.00 in isn't used.

    """
  with_tool(() => {
    write_file("Lee.zones", file)
    expect run("open Lee\nsave copy\nopen copy\nmove new to 1\nplan\n")
      == CommandResult { stdout: printed }

    // Its comments aren't an unsaved change, and don't make it someone else's file.
    expect run("open Lee\nopen Lee\nsave").stdout
      == "Opened Lee.zones.\nOpened Lee.zones.\nSaved Lee.zones.\n"
    expect read_file("Lee.zones") == read_file("copy.zones")
  })
}

const mine_lines = "supply 8\nvalves 1\nhead m 2 1 lawn\npin m to 1\n"
const mine_move = "m: no zone -> zone 1\n"

const mine_plan = """
  Supply 8.00 gpm, 1 valve, rates within 10%.
  Zone 1: 2.00 gpm, 1.00 to 1.00 in/h, run 30 min
    lawn (0.50 in): m (pinned)
  1 of 1 head placed, on 1 valve.

  """

const one_head = "supply 10\nvalves 2\nhead a 5 1 lawn\n"

const one_plan = """
  Supply 10.00 gpm, 2 valves, rates within 10%.
  Zone 1: 5.00 gpm, 1.00 to 1.00 in/h, run 30 min
    lawn (0.50 in): a
  1 of 1 head placed, on 1 valve.

  """

const discard = "Discard unsaved changes? (yes or no)\n"

test "a file that breaks its limits is refused at the zone's line, without a question"
    with scenarios {
  with_tool(() => {
    write_file("over.zones", one_head + "head b 5.01 1 lawn\nzone 1 a b\nend\n")
    write_file("rates.zones", one_head + "head b 5 1.11 lawn\nzone 1 a b\nend\n")
    write_file("valves.zones", one_head + "zone 3 a\nend\n")
    write_file("later.zones", one_head + "zone 1 a\nsupply 4.99\nend\n")
    write_file("dry.zones", "valves 2\nhead a 5 1 lawn\nzone 1 a\nend\n")

    outcome = run(mine_lines + "open over\nopen rates\nopen valves\nopen later\nopen dry\nplan\n")
    expect outcome.exit_code == 1 and outcome.stdout == mine_move + mine_plan
    expect outcome.stderr.lines() == [
      "line 5: over.zones line 5: with b, zone 1 would draw more than the supply",
      "line 6: rates.zones line 5: with b, zone 1 would have rates too far apart",
      "line 7: valves.zones line 4: with a, zone 3 would have no valve on the controller",
      "line 8: later.zones line 4: with a, zone 1 would draw more than the supply",
      "line 9: dry.zones line 3: with a, zone 1 would draw more than the supply",
    ]
  })
}

test "a damaged or missing file is refused, and doesn't become the last one" with scenarios {
  files: List<(Text, Text)> = [
    ("cut", one_head + "zone 1 a\n"),
    ("empty", ""),
    ("after", one_head + "end\nzone 1 a\n"),
    ("twice", one_head + "zone 1 a\nzone 2 A\nend\n"),
    ("lines", one_head + "head b 1 1 lawn\nzone 1 a\nzone 1 b\nend\n"),
    ("ghost", one_head + "zone 1 a b\nend\n"),
    ("bare", one_head + "zone 1\nend\n"),
    ("loose", one_head + "pinned a\nend\n"),
    ("name", one_head + "head A 1 1 lawn\nend\n"),
    ("script", one_head + "plan\nend\n"),
  ]
  with_tool(() => {
    for (name, contents) in files { write_file("{name}.zones", contents) }

    opens = files.map(file => "open {file.0}\n").join("")
    outcome = run("{mine_lines}{opens}open missing\nsave\nplan\nsave script\nno\n")
    declined = "Replace script.zones? (yes or no)\nNothing was changed.\n"
    expect outcome.exit_code == 1 and outcome.stdout == mine_move + mine_plan + declined
    expect outcome.stderr.lines() == [
      "line 5: cut.zones: there's no end line",
      "line 6: empty.zones: there's no end line",
      "line 7: after.zones line 5: the file goes on after its end line",
      "line 8: twice.zones line 5: A is already in zone 1",
      "line 9: lines.zones line 6: zone 1 already has a line",
      "line 10: ghost.zones line 4: there's no head named b",
      "line 11: bare.zones line 4: expected zone ZONE HEAD...",
      "line 12: loose.zones line 4: a is pinned, but has no zone",
      "line 13: name.zones line 4: there's already a head named A",
      "line 14: script.zones line 4: a design can't have a plan line",
      "line 15: can't open missing.zones: no such file or folder",
      "line 16: {needs_name}",
    ]
  })
}

test "open asks about unsaved changes, such as placed heads, but not one that was put back"
    with scenarios {
  with_tool(() => {
    write_file("one.zones", one_head + "end\n")
    lines = "open one\nno\nplan\nopen one\nyes\ndepth 2\ndepth 0.5\nopen one\nplan\nopen one\nno\n"
    (declined, opened) = ("{discard}Nothing was changed.\n", "Opened one.zones.\n")
    expect run("{mine_lines}{lines}quit\nplan\n") == CommandResult {
      stdout: "{mine_move}{declined}{mine_plan}{discard}{opened}{opened}{one_plan}{declined}",
    }
  })
}

test "a new order, or a new spelling, is an unsaved change" with scenarios {
  change = each(
    "depth default große\ndepth 1 große",
    "depth 1 grosse",
    "remove a\nhead a 1 1 lawn",
    "remove b\nhead B 1 1 lawn",
  )
  with_tool(() => {
    lines = "depth 1 große\ndepth 1 vines\nhead a 1 1 lawn\nhead b 1 1 lawn\nsave a\n"
    expect run("{lines}{change}\nopen a\nyes")
      == CommandResult { stdout: "Saved a.zones.\n{discard}Opened a.zones.\n" }
  })
}

test "the last file is the one that was last saved or opened, and not one that was declined"
    with scenarios {
  with_tool(() => {
    write_file("one.zones", one_head + "end\n")
    lines = "save mine\nsave one\nno\nsave\nopen one\nplan\nsave one\nsave mine.zones\nyes\n"
    expect run("{mine_lines}{lines}open mine\nplan\n") == CommandResult {
      stdout: "{mine_move}Saved mine.zones.\nReplace one.zones? (yes or no)\nNothing was changed.\n"
        + "Saved mine.zones.\nOpened one.zones.\n{one_plan}Saved one.zones.\n"
        + "Replace mine.zones? (yes or no)\nSaved mine.zones.\nOpened mine.zones.\n{one_plan}",
    }
  })
}

test "a name can't leave the folder, and a blank design takes away every setting" with scenarios {
  names = "save\nopen\nsave a b\nsave jobs/a\nsave ../a\nsave blank\n"
  changes = "supply 8\nvalves 1\ntolerance 5%\ndepth 2\ndepth 1 lawn\nhead m 2 1 lawn\n"
  opens = "open blank\nmaybe\nopen blank\ny\nplan\nsupply 9\nvalves 3\nhead m 1 1 lawn\nplan\n"
  printed = """
    Opened blank.zones.
    Supply 9.00 gpm, 3 valves, rates within 10%.
    Zone 1: 1.00 gpm, 1.00 to 1.00 in/h, run 30 min
      lawn (0.50 in): m
    1 of 1 head placed, on 1 valve.

    """
  with_tool(() => {
    write_file("jobs/a.zones", one_head + "end\n")
    outcome = run(names + changes + opens)
    expect outcome.exit_code == 1
    expect outcome.stdout == "Saved blank.zones.\n{discard}{discard}{printed}"
    expect outcome.stderr.lines() == [
      "line 1: nothing has been saved or opened yet, so give a name: save NAME",
      "line 2: expected open NAME",
      "line 3: expected save [NAME]",
      "line 4: a design's name can't have a /, as jobs/a does",
      "line 5: a design's name can't have a /, as ../a does",
      "line 14: expected yes or no, so nothing was changed",
      "line 17: set the supply first, as in: supply 12",
    ]
  })
}

test "a file that's edited while open asks isn't replaced without a yes" with scenarios {
  with_tool(() => {
    write_file("one.zones", one_head + "end\n")
    process = start_command("")
    expect send(process, "supply 1\nopen one").text == discard
    write_file("one.zones", blank_file)
    expect send(process, "yes\nsave").text == "Opened one.zones.\nReplace one.zones? (yes or no)\n"
  })
}

const front_file = "supply 10\nvalves 3\nhead a 4 1 lawn\nhead b 4 1 lawn\nzone 1 a b\nend\n"

const front_plan = """
  Supply 10.00 gpm, 3 valves, rates within 10%.
  Zone 1: 8.00 gpm, 1.00 to 1.00 in/h, run 30 min
    lawn (0.50 in): a, b
  2 of 2 heads placed, on 1 valve.

  """

test "a file with a comment after a planting is refused at that line" with scenarios {
  noted = "# The gate bed\nsupply 10\nvalves 3\ndepth 1 roses\nhead b 1 1 roses # by the gate\n"
  reason = "a comment needs its own line; a # in a planting has to be followed by a digit"
  with_tool(() => {
    write_file("front.zones", front_file)
    write_file("noted.zones", noted + "zone 1 b\nend\n")
    write_file("deep.zones", "supply 10\nvalves 3\ndepth 1 roses #deep\nend\n")
    expect run("open front\nopen noted\nopen deep\nplan\n") == CommandResult {
      exit_code: 1,
      stdout: "Opened front.zones.\n{front_plan}",
      stderr: "line 2: noted.zones line 5: {reason}\nline 3: deep.zones line 3: {reason}\n",
    }
  })
}

const front_without_a = """
  Supply 10.00 gpm, 3 valves, rates within 10%.
  Zone 1: 4.00 gpm, 1.00 to 1.00 in/h, run 30 min
    lawn (0.50 in): b
  1 of 1 head placed, on 1 valve.

  """

const needs_name = "an earlier line was refused, so this may be the wrong design or file; "
  + "give a name: save NAME"

test "after a refused open, a script's save leaves the last file alone" with scenarios {
  with_tool(() => {
    write_file("front.zones", front_file)
    expect run("open front\nopen bak\nremove a\nsave\nplan\n") == CommandResult {
      exit_code: 1,
      stdout: "Opened front.zones.\n{front_without_a}",
      stderr: "line 2: can't open bak.zones: no such file or folder\nline 4: {needs_name}\n",
    }

    expect read_file("front.zones") == front_file
  })
}

test "after a refused line, a script can save by name, but never again without one" with scenarios {
  lines = "open front\nopne back\nremove a\nsave\nsave draft\nsave\nopen front\nsave\nplan\n"
  with_tool(() => {
    write_file("front.zones", front_file)
    outcome = run(lines + "open draft\nplan\n")
    expect outcome.exit_code == 1
    expect outcome.stdout
      == "Opened front.zones.\nSaved draft.zones.\nOpened front.zones.\n"
        + "{front_plan}Opened draft.zones.\n{front_without_a}"
    expect outcome.stderr.ends_with([4, 6, 8].map(line => "line {line}: {needs_name}\n").join(""))
  })
}

test "a no isn't a refusal, so a script can still save without a name" with scenarios {
  lines = "open front\nplan\nsplit 1 b\nno\nsave\nsplit 1 b\nyes\nhead c 1 1 roses\nmove c to 3\n"
  printed = """
    b: zone 1 -> zone 2
    Split zone 1? (yes or no)
    Nothing was changed.
    Saved front.zones.
    b: zone 1 -> zone 2
    Split zone 1? (yes or no)
    c: no zone -> zone 3
    Saved front.zones.
    Opened front.zones.
    Supply 10.00 gpm, 3 valves, rates within 10%.
    Zone 1: 4.00 gpm, 1.00 to 1.00 in/h, run 30 min
      lawn (0.50 in): a
    Zone 2: 4.00 gpm, 1.00 to 1.00 in/h, run 30 min
      lawn (0.50 in): b
    Zone 3: 1.00 gpm, 1.00 to 1.00 in/h, run 30 min
      roses (0.50 in): c
    3 of 3 heads placed, on 3 valves.

    """
  with_tool(() => {
    write_file("front.zones", front_file)
    expect run(lines + "save\nopen front\nplan\n")
      == CommandResult { stdout: "Opened front.zones.\n{front_plan}{printed}" }
  })
}

test "a designer who types can save without a name after a refused line" with scenarios {
  with_tool(() => {
    write_file("front.zones", front_file)
    process = start_command("", has_terminal: true)
    expect send(process, "open front\nopen bak\nremove a\nsave").text.contains("Saved front.zones.")
  })
}
