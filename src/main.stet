// Reads commands from standard input until it ends or one says to quit.
must be proved

import cli
import io
import sockets
import unix
import ./dialog { Dialog, detect_mode }
import ./keyboard { Keyboard }
import ./mistakes { Mistake }
import ./saving { Archive }
import ./session { Session, was_given_a_name }

// Groups sprinkler heads into valve zones. It reads one command on each line of standard input,
// and the command `help` lists them.
data Options {}

Options is cli.Cli

// Returns 1 if a line from a file or a pipe was refused. At a terminal, the designer has seen it.
fn converse(dialog: Dialog) -> u8 {
  // Once a script has gone wrong, it writes only to a file that it names.
  claim before Archive.write(_, _, _) {
    was_given_a_name() or dialog.mode.is_typed or Session.step never failed
  }

  var session = Session.new(dialog)
  if dialog.mode.is_typed {
    io.print_error("Irrigation zone planner. Type help for commands.")
  }

  loop {
    invariant dialog.mode.is_typed or session.dialog.has_gone_wrong or Session.step never failed

    next = session.step() catch Mistake(mistake) {
      session.dialog.refuse(mistake)
      :go_on
    }

    if next is :stop {
      return if session.dialog.has_gone_wrong { 1 } else { 0 }
    }
  }
}

fn main() -> u8 {
  _ = cli.read<Options>("zones") catch e { return cli.report(e) }
  mode = detect_mode()

  // Ctrl-C is caught for the whole of a typed session, so there's no moment at which it ends one.
  caught: List<unix.SignalKind> = if mode.is_typed { [:int] } else { [] }
  sockets.receive_signals(caught, interrupts => {
    converse(Dialog.new(mode, Keyboard.new(interrupts)))
  }) catch e {
    io.report(2, "zones: {e}")
  }
}
