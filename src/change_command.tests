// Whole sessions in which `change` gives heads another flow and rate.
import server/scenarios { CommandResult, write_file }
import ./tool { check_session, run, with_tool }

test "a changed head keeps its zone and its pin, and plan shows its new figures" with scenarios {
  lines = """
    supply 10
    valves 3
    head f1 3.7 1.6 lawn
    head f2 3.7 1.6 lawn
    head r1 0.6 0.8 roses
    move f1 f2 to 2
    pin r1 to 3
    change f1 to 1.85 1.5
    change r1 to 0.9 1.2
    plan
    """
  printed = """
    f1: no zone -> zone 2
    f2: no zone -> zone 2
    r1: no zone -> zone 3
    f1: 3.70 gpm, 1.60 in/h -> 1.85 gpm, 1.50 in/h
    r1: 0.60 gpm, 0.80 in/h -> 0.90 gpm, 1.20 in/h
    Supply 10.00 gpm, 3 valves, rates within 10%.
    Zone 2: 5.55 gpm, 1.50 to 1.60 in/h, run 20 min
      lawn (0.50 in): f1, f2
    Zone 3: 0.90 gpm, 1.20 to 1.20 in/h, run 25 min
      roses (0.50 in): r1 (pinned)
    3 of 3 heads placed, on 2 valves.
    """
  check_session(lines, printed)
}

test "each head whose figures differ gets one line, in the order that they were entered"
    with scenarios {
  lines = """
    supply 12
    valves 2
    head North 1.85 1.6 back lawn
    head East 0.93 1.55 back lawn
    head South 1.85 1.6 back lawn
    head West 1.85 1.6 back lawn
    move north east west to 2
    pin south to 2
    CHANGE SOUTH east north south to 0.93 1.55
    change east to 0.93 1.55
    plan
    """
  printed = """
    North: no zone -> zone 2
    East: no zone -> zone 2
    West: no zone -> zone 2
    South: no zone -> zone 2
    North: 1.85 gpm, 1.60 in/h -> 0.93 gpm, 1.55 in/h
    South: 1.85 gpm, 1.60 in/h -> 0.93 gpm, 1.55 in/h
    Supply 12.00 gpm, 2 valves, rates within 10%.
    Zone 2: 4.64 gpm, 1.55 to 1.60 in/h, run 20 min
      back lawn (0.50 in): North, East, South (pinned), West
    4 of 4 heads placed, on 1 valve.
    """
  check_session(lines, printed)
}

test "the list of heads to change offers every head" with scenarios {
  lines = """
    supply 10
    valves 1
    head a 2 1 lawn
    head b 2 1 lawn
    head c 2 1 lawn
    pin a to 1
    move b to 1
    change to 1.5 1.05
    3 1
    change to 1 1

    plan
    """
  printed = """
    a: no zone -> zone 1
    b: no zone -> zone 1
    Heads to change (their numbers, or a blank line for none):
      1. a (2.00 gpm, 1.00 in/h, lawn) pinned to zone 1
      2. b (2.00 gpm, 1.00 in/h, lawn) in zone 1
      3. c (2.00 gpm, 1.00 in/h, lawn) in no zone
    a: 2.00 gpm, 1.00 in/h -> 1.50 gpm, 1.05 in/h
    c: 2.00 gpm, 1.00 in/h -> 1.50 gpm, 1.05 in/h
    Heads to change (their numbers, or a blank line for none):
      1. a (1.50 gpm, 1.05 in/h, lawn) pinned to zone 1
      2. b (2.00 gpm, 1.00 in/h, lawn) in zone 1
      3. c (1.50 gpm, 1.05 in/h, lawn) in no zone
    No heads were picked.
    Supply 10.00 gpm, 1 valve, rates within 10%.
    Zone 1: 5.00 gpm, 1.00 to 1.05 in/h, run 30 min
      lawn (0.50 in): a (pinned), b, c
    3 of 3 heads placed, on 1 valve.
    """
  check_session(lines, printed)
}

test "change needs no limits, and a head without a zone waits for plan" with scenarios {
  lines = """
    head rotor 45 4.5 lawn
    head corner 2.5 0.45 lawn
    change rotor to 45 0.45
    supply 10
    valves 1
    plan
    change rotor to 4.5 0.45
    plan
    """
  printed = """
    rotor: 45.00 gpm, 4.50 in/h -> 45.00 gpm, 0.45 in/h
    Supply 10.00 gpm, 1 valve, rates within 10%.
    Zone 1: 2.50 gpm, 0.45 to 0.45 in/h, run 67 min
      lawn (0.50 in): corner
    Couldn't be placed:
      rotor (45.00 gpm, 0.45 in/h, lawn): it needs more than the whole supply
    1 of 2 heads placed, on 1 valve.
    rotor: 45.00 gpm, 0.45 in/h -> 4.50 gpm, 0.45 in/h
    Supply 10.00 gpm, 1 valve, rates within 10%.
    Zone 1: 7.00 gpm, 0.45 to 0.45 in/h, run 67 min
      lawn (0.50 in): rotor, corner
    2 of 2 heads placed, on 1 valve.
    """
  check_session(lines, printed)
}

test "an unknown name, or a bad or missing number, gets the whole line refused" with scenarios {
  lines = """
    supply 10
    valves 1
    head a 2 1.5 lawn
    move a to 1
    change a ghost to 1 1.5
    change a to 0 1.5
    change a to 1 1.555
    change a to 1
    change a 1 1.5
    change a to 1 1.5 roses
    plan
    """
  printed = """
    a: no zone -> zone 1
    Supply 10.00 gpm, 1 valve, rates within 10%.
    Zone 1: 2.00 gpm, 1.50 to 1.50 in/h, run 20 min
      lawn (0.50 in): a
    1 of 1 head placed, on 1 valve.
    """
  check_session(lines, printed, [
    "line 5: there's no head named ghost",
    "line 6: the flow has to be a number above 0 with up to 2 decimals, not 0",
    "line 7: the precipitation rate has to be a number above 0 with up to 2 decimals, not 1.555",
    "line 8: expected change [HEAD...] to GPM IN/H",
    "line 9: expected change [HEAD...] to GPM IN/H",
    "line 10: expected change [HEAD...] to GPM IN/H",
  ])
}

test "new figures are an unsaved change, until they're saved or put back" with scenarios {
  lines = """
    open side
    change r1 to 1.2 1.1
    open side
    no
    change r1 to 1 1
    open side
    change r1 to 1.2 1.1
    save
    open side
    plan
    """
  printed = """
    Opened side.zones.
    r1: 1.00 gpm, 1.00 in/h -> 1.20 gpm, 1.10 in/h
    Discard unsaved changes? (yes or no)
    Nothing was changed.
    r1: 1.20 gpm, 1.10 in/h -> 1.00 gpm, 1.00 in/h
    Opened side.zones.
    r1: 1.00 gpm, 1.00 in/h -> 1.20 gpm, 1.10 in/h
    Saved side.zones.
    Opened side.zones.
    Supply 8.00 gpm, 2 valves, rates within 10%.
    Zone 2: 3.20 gpm, 1.00 to 1.10 in/h, run 55 min
      lawn (0.50 in): l1 (pinned)
      roses (1.00 in): r1
    2 of 2 heads placed, on 1 valve.
    """
  file = "supply 8\nvalves 2\ndepth 1 roses\nhead l1 2 1 lawn\nhead r1 1 1 roses\nzone 2 l1 r1\npinned l1\nend\n"
  check_session(lines, printed, files: [("side.zones", file)])
}

test "change isn't a line of a design file" with scenarios {
  with_tool(() => {
    write_file("odd.zones", "supply 8\nvalves 2\nhead a 2 1 lawn\nchange a to 1 1\nend\n")
    expect run("open odd\n") == CommandResult {
      exit_code: 1,
      stderr: "line 1: odd.zones line 4: a design can't have a change line\n",
    }
  })
}

const two_zones = """
  supply 10
  valves 3
  head a 4 1 lawn
  head b 4 1 lawn
  head c 2 1 lawn
  head d 9 1 lawn
  zone 1 a b c
  zone 2 d
  pinned c
  end
  """

test "figures that push a head out of its zone are taken only after a yes" with scenarios {
  question = """
    b: 4.00 gpm, 1.00 in/h -> 5.00 gpm, 1.00 in/h
    d: 9.00 gpm, 1.00 in/h -> 5.00 gpm, 1.00 in/h
    a: zone 1 -> zone 2
    Split zone 1? (yes or no)
    """
  printed = """
    Opened side.zones.
    {question}
    Nothing was changed.
    {question}
    Supply 10.00 gpm, 3 valves, rates within 10%.
    Zone 1: 7.00 gpm, 1.00 to 1.00 in/h, run 30 min
      lawn (0.50 in): b, c (pinned)
    Zone 2: 9.00 gpm, 1.00 to 1.00 in/h, run 30 min
      lawn (0.50 in): a, d
    4 of 4 heads placed, on 2 valves.
    """
  lines = "open side\nchange d b to 5 1\nno\nchange d b to 5 1\nyes\nplan"
  check_session(lines, printed, files: [("side.zones", two_zones)])
}

test "if one head's zone can't have the figures, no head gets them" with scenarios {
  (line, error) = each(
    ("change d to 10.01 1", "with d, zone 2 would draw more than the supply"),
    ("change d a b to 4.01 1", "with b, zone 1 would draw more than the supply"),
    ("change d b to 1 1.11", "with b, zone 1 would have rates too far apart"),
  )

  // The second open would ask if anything had changed.
  printed = "Opened side.zones.\nOpened side.zones."
  check_session(
    "open side\n{line}\nopen side",
    printed,
    ["line 2: {error}"],
    [("side.zones", two_zones)],
  )
}
