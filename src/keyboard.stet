// Reads the lines that the designer types at a terminal, where Ctrl-C mustn't end the program.
import screen_io { Interrupted }
import sockets { SignalQueue }
import system
import tasks
import terminal

// The terminal usually acts on these keys itself. But those that were typed while a menu had it
// arrive as bytes.
const ctrl_c: u8 = 3
const ctrl_d: u8 = 4

// `interrupts` has a signal for each Ctrl-C.
pub type Keyboard { interrupts: read SignalQueue, unread: Deque<u8> = Deque() }

pub fn Keyboard.new(interrupts: SignalQueue) -> Keyboard { Keyboard { interrupts } }

// The terminal gives one line at a time, so a menu still gets the keys that come after it.
fn Keyboard.wait_for_keys(edit self) {
  interrupts = @interrupts
  (input, signal) = tasks.race(() => Stdin.read(system.no_limit), () => interrupts.next())

  // Ctrl-C makes the terminal drop what was typed before it, so any input came after it.
  if signal is not none or interrupts.next(wait: 0s) is not none { @unread.push_back(ctrl_c) }

  match input {
    :ok(bytes) => for byte in bytes { @unread.push_back(byte) }
    :closed => @unread.push_back(ctrl_d)
    :timed_out | :canceled => {}
    :failed(error) => fail error
    :malformed => fail NoAnswer {}
  }
}

// Returns a line, or none at Ctrl-D. If part of a line came first, Ctrl-D ends it, unless it
// `needs_enter`. Ctrl-C drops the line, and fails with Interrupted.
pub fn Keyboard.read_line(edit self, needs_enter: Bool) -> List<u8>? {
  var line = List<u8>()
  loop {
    while @unread.pop_front() is some(key) {
      if key == '\n' { return line.strip_prefix("\u{feff}") else line }
      if key == ctrl_c or key == ctrl_d {
        _ = Stderr.write("\n")
        if key == ctrl_c { fail Interrupted {} }
        return if needs_enter or line.is_empty() { none } else { line }
      }

      line.push(key)
    }

    @wait_for_keys()
  }
}

// Runs a menu. It would take a signal as an order to end the program, so Ctrl-C is made a plain key
// from before it starts until after it ends.
pub fn with_screen<R: Owned, E>(ask: fn(terminal.PromptIo) -> R fails E) -> R {
  _ = Terminal.set_input_mode(:raw)
  answer = terminal.prompt(ask) catch error {
    _ = Terminal.set_input_mode(:normal)
    fail error
  }

  _ = Terminal.set_input_mode(:normal)
  answer
}
