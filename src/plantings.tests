// Whole sessions on how a planting's name is read, matched and printed.
import unicode
import server/scenarios
import ./tool { after_garden, check_session, with_tool }

test "a planting is printed with its own letters, and matched in any case" with scenarios {
  with_tool(() => {
    lines = "head r 1 0.5 Große Wiese\nhead s 1 0.5 GROSSE WIESE\ndepth 1 grosse wiese\n"
    printed = after_garden(lines + "head t 11 1 Κήπος\nplan").stdout
    expect printed.contains("run 120 min\n  große wiese (1.00 in): r, s\n")
    expect printed.contains("t (11.00 gpm, 1.00 in/h, κήπος)")
  })
}

test "every small letter is printed as it was typed, wherever a head is shown" with scenarios {
  var word = ""
  for code in 0..0x2_0000 {
    if Char.of(u32(code)) is some(char) and unicode.is_lower(char) { word.push_char(char) }
  }

  with_tool(() => {
    printed = after_garden("head {word} 1 1 {word}\nplan\nremove\n\nvalves 2\ny\nplan").stdout
    expect printed.contains("  {word} (0.50 in): {word}\n")
    expect printed.contains("{word} (1.00 gpm, 1.00 in/h, {word}) in zone 3\n")
    expect printed.contains("{word} (1.00 gpm, 1.00 in/h, {word}): no valve is free")
  })
}

test "a comment after a planting is refused, and doesn't make another planting" with scenarios {
  lines = """
    supply 10
    valves 3
    depth 1 roses
    head a 1 1 roses
    head b 1 1 roses # by the gate
    head c 1 1 roses #gate
    head d 1 1 roses#
    head e 1 1 bed #2 # 3 more
    depth 2 roses # in July
    # by the gate
    head b 1 1 roses
    plan
    """
  printed = """
    Supply 10.00 gpm, 3 valves, rates within 10%.
    Zone 1: 2.00 gpm, 1.00 to 1.00 in/h, run 60 min
      roses (1.00 in): a, b
    2 of 2 heads placed, on 1 valve.
    """
  reason = "a comment needs its own line; a # in a planting has to be followed by a digit"
  errors = [5, 6, 7, 8, 9].map(number => "line {number}: {reason}")
  check_session(lines, printed, errors)
}

test "a planting may have a number after a #, and a head's name may have any #" with scenarios {
  lines = """
    supply 10
    valves 2
    depth 1 Bed #2
    head #1 2 1.5 bed #2
    head n#a 1 1.5 BED #2
    move #1 n#a to 2
    save beds
    open beds
    plan
    """
  printed = """
    #1: no zone -> zone 2
    n#a: no zone -> zone 2
    Saved beds.zones.
    Opened beds.zones.
    Supply 10.00 gpm, 2 valves, rates within 10%.
    Zone 2: 3.00 gpm, 1.50 to 1.50 in/h, run 40 min
      bed #2 (1.00 in): #1, n#a
    2 of 2 heads placed, on 1 valve.
    """
  check_session(lines, printed)
}

test "a script and a file may have a byte-order mark, CR LF line ends and any letters"
    with scenarios {
  file = """
    \u{feff}supply 10
    valves 1
    depth 1 grosse wiese
    head été 2 0.5 Große Wiese
    zone 1 été
    end

    """
  lines = """
    \u{feff}open hof
    head ÉTÉ 1 1 lawn
    head g2 1 0.5 GROSSE  WIESE
    depth 2 Κήπος
    plan
    save copy
    open copy

    """
  printed = """
    Opened hof.zones.
    Supply 10.00 gpm, 1 valve, rates within 10%.
    Zone 1: 3.00 gpm, 0.50 to 0.50 in/h, run 120 min
      große wiese (1.00 in): été, g2
    2 of 2 heads placed, on 1 valve.
    No head waters "κήπος", so its depth of 2.00 in isn't used.
    Saved copy.zones.
    Opened copy.zones.
    """
  errors: List<Text> = ["line 2: there's already a head named ÉTÉ"]
  windows_file = file.replace("\n", "\r\n")
  check_session(lines.replace("\n", "\r\n"), printed, errors, files: [("hof.zones", windows_file)])
}
