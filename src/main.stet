// Reads commands from standard input until it ends or one says to quit.
must be proved

import cli
import io
import ./commands { Mistake }
import ./saving { Archive }
import ./session { Session }

// Groups sprinkler heads into valve zones. It reads one command on each line of standard input,
// and the command `help` lists them.
data Options {}

Options is cli.Cli

// Returns 1 if a line from a file or a pipe was refused. At a terminal, the designer has seen it.
fn converse() -> u8 {
  // Once a script has gone wrong, it writes only to a file that it names.
  claim before Archive.save(_, name, _, _, dialog) {
    name is not none or dialog.is_typed or Session.step never failed
  }

  var session = Session.new(), exit_code: u8 = 0
  if session.dialog.is_typed {
    io.print_error("Irrigation zone planner. Type help for commands.")
  }

  loop {
    goes_on = session.step() catch Mistake(mistake) {
      if session.dialog.is_typed {
        io.print_error("error: {mistake.message}")
      } else {
        io.print_error("line {session.dialog.line_number}: {mistake.message}")
        exit_code = 1
      }

      true
    }

    if not goes_on { return exit_code }
  }
}

fn main() -> u8 {
  _ = cli.read<Options>("zones") catch e { return cli.report(e) }
  converse() catch e { io.report(2, "zones: {e}") }
}
