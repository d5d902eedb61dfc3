// Reads the lines that the designer types at a terminal, where Ctrl-C mustn't end the program.
import screen_io { Interrupted }
import sockets { SignalQueue }
import system
import tasks
import unix
import ./mistakes { Mistake }

// The terminal usually acts on these keys itself. But those that were typed while a menu had it
// arrive as bytes.
const ctrl_c: u8 = 3
const ctrl_d: u8 = 4
const enter: u8 = 13

// Linux keeps this many bytes of a typed line, and drops the rest without a word.
const cut_line_bytes = 4095

// `interrupts` has a signal for each Ctrl-C.
pub type Keyboard { interrupts: read SignalQueue, unread: Deque<u8> = Deque() }

pub fn Keyboard.new(interrupts: SignalQueue) -> Keyboard { Keyboard { interrupts } }

// The terminal gives one line at a time, so a menu still gets the keys that come after it.
fn Keyboard.wait_for_keys(edit self) {
  interrupts = @interrupts
  (input, signal) = tasks.race(() => Stdin.read(system.no_limit), () => interrupts.next())

  // Ctrl-C makes the terminal drop what was typed before it, so any input came after it.
  if signal is not none or interrupts.next(wait: 0s) is not none { @unread.push_back(ctrl_c) }

  match input {
    :ok(bytes) => for byte in bytes { @unread.push_back(byte) }
    :closed => @unread.push_back(ctrl_d)
    :timed_out | :canceled => {}
    :failed(error) => fail error
    :malformed => fail NoAnswer {}
  }
}

fn show(text: Str) {
  if Terminal.is_terminal(:error) or not Terminal.is_terminal(:output) {
    _ = Stderr.write(text)
  } else {
    Stdout.write(text)
  }
}

// Returns what's typed up to the next key that ends a line, and that key.
fn Keyboard.read_to_line_end(edit self) -> (List<u8>, u8) {
  var line = List<u8>()
  loop {
    while @unread.pop_front() is some(key) {
      if ['\n', enter, ctrl_c, ctrl_d].has(key) { return (line, key) }
      line.push(key)
    }

    @wait_for_keys()
  }
}

// Returns a line, or none at Ctrl-D. If part of a line came first, Ctrl-D ends it, unless it
// `needs_enter`. Ctrl-C drops the line, and fails with Interrupted.
pub fn Keyboard.read_line(edit self, label: Str, needs_enter: Bool) -> List<u8>? {
  show(label)
  (line, key) = @read_to_line_end()
  if key == ctrl_c or key == ctrl_d { show("\n") }
  if key == ctrl_c { fail Interrupted {} }
  if key == ctrl_d and (needs_enter or line.is_empty()) { return none }

  if line.size >= cut_line_bytes {
    start = line[..20].trim_partial_char().utf8_lossy()
    fail Mistake {
      message: "the line \"{start}...\" is too long for a terminal; shorten it, or pipe it in",
    }
  }

  line.strip_prefix("\u{feff}") else line
}

// While a menu is drawn, Ctrl-C is a plain key. But it's a signal just before and after, which
// terminal.prompt would take as an order to end the program. This leaves it to the Keyboard.
pub data SparingCtrlC {}

pub SparingCtrlC is Signals {
  fn catch(self, these: [unix.SignalKind], mutes: Bool, ms: Int) -> Signals.catch {
    Signals.catch(these.filter(signal => signal is not :int), mutes, ms)
  }

  forward open_queue, release, received, exit_with_signal
}
