// Whole sessions on the program's arguments, and on how it reads and reports piped lines.
import server/scenarios { CommandResult, run_command }
import ./tool { after_garden, garden_plan, run, with_tool }

test "heads are grouped and printed, and nothing is read after quit" with scenarios {
  with_tool(() => { expect after_garden("quit\nplan\n") == CommandResult {} })
}

test "a bad line is reported by its number, and changes nothing" with scenarios {
  with_tool(() => {
    lines = concat(["head A 1 1 lawn\nhead \u{1b}[2J 1 1 lawn\n", [0xff], "\nplan\r\n"])
    expect after_garden(lines) == CommandResult {
      exit_code: 1,
      stdout: garden_plan,
      stderr: "line 7: there's already a head named A\nline 8: the line has a control character\n"
        + "line 9: the line isn't UTF-8\n",
    }
  })
}

test "blank lines and comments are skipped between commands, but aren't a yes" with scenarios {
  skipped = each("", "# yes")
  with_tool(() => {
    expect after_garden("{skipped}\nplan") == CommandResult { stdout: garden_plan }
    expect after_garden("split 1 b\n{skipped}\nplan") == CommandResult {
      exit_code: 1,
      stdout: "b: zone 1 -> zone 3\nSplit zone 1? (yes or no)\n{garden_plan}",
      stderr: "line 8: expected yes or no, so nothing was changed\n",
    }
  })
}

test "help, and an argument" with scenarios {
  with_tool(() => {
    expect run("help").stdout.contains("head NAME GPM IN/H PLANTING")
    expect run("help").stdout.contains("\nchange [HEAD...] to GPM IN/H ")
    expect run("help").stdout.contains("\ndepth default PLANTING ")
    expect run("help").stdout.contains(each("\nsave [NAME] ", "\nopen NAME "))
    expect run_command("--help").stdout.contains("usage")
    expect run_command("garden.txt").exit_code == 2
  })
}
