// Reads the lines that the designer types at a terminal, where Ctrl-C mustn't end the program.
import sockets { SignalQueue }
import system
import tasks
import unix
import ./mistakes { Mistake }

// The terminal usually acts on these keys itself. But those that were typed while a menu had it
// arrive as bytes.
const ctrl_c: u8 = 3
const ctrl_d: u8 = 4
const enter: u8 = 13

// Linux keeps this many bytes of a typed line, and drops the rest without a word.
const cut_line_bytes = 4095

// `interrupts` has a signal for each Ctrl-C.
pub type Keyboard { interrupts: read SignalQueue, unread: Deque<u8> = Deque() }

pub fn Keyboard.new(interrupts: SignalQueue) -> Keyboard { Keyboard { interrupts } }

// The terminal gives one line at a time, so a menu still gets the keys that come after it.
fn Keyboard.wait_for_keys(edit self) {
  interrupts = @interrupts
  (input, signal) = tasks.race(() => Stdin.read(system.no_limit), () => interrupts.next())

  // Ctrl-C makes the terminal drop what was typed before it, so any input came after it.
  if signal is not none or interrupts.next(wait: 0s) is not none { @unread.push_back(ctrl_c) }

  match input {
    :ok(bytes) => for byte in bytes { @unread.push_back(byte) }
    :closed => @unread.push_back(ctrl_d)
    :timed_out | :canceled => {}
    :failed(error) => fail error
    :malformed => fail NoAnswer {}
  }
}

// The key that ended a line.
pub type Ending = enter | ctrl_c | ctrl_d

fn ending_for(key: u8) -> Ending? {
  if key == '\n' or key == enter { return :enter }
  if key == ctrl_c { return :ctrl_c }
  if key == ctrl_d { :ctrl_d } else { none }
}

pub type TypedLine { keys: List<u8>, pub readonly ending: Ending }

pub fn TypedLine.is_empty(self) -> Bool { @keys.is_empty() }

// Refuses a line that the terminal may have cut short.
pub fn TypedLine.bytes(self) -> List<u8> {
  if @keys.size >= cut_line_bytes {
    start = @keys[..20].trim_partial_char().utf8_lossy()
    fail Mistake {
      message: "the line \"{start}...\" is too long for a terminal; shorten it, or pipe it in",
    }
  }

  // Text that's pasted from a file may begin with a byte-order mark. io.read_stdin_line drops that
  // from a piped line, and a paste has to do what a pipe does.
  @keys.strip_prefix("\u{feff}") else @keys
}

pub fn Keyboard.read_line(edit self) -> TypedLine {
  var keys = List<u8>()
  loop {
    while @unread.pop_front() is some(key) {
      if ending_for(key) is some(ending) { return TypedLine { keys, ending } }
      keys.push(key)
    }

    @wait_for_keys()
  }
}

// While a menu is drawn, Ctrl-C is a plain key. But it's a signal just before and after, which
// terminal.prompt would take as an order to end the program. This leaves it to the Keyboard.
pub data SparingCtrlC {}

pub SparingCtrlC is Signals {
  fn catch(self, these: [unix.SignalKind], mutes: Bool, ms: Int) -> Signals.catch {
    Signals.catch(these.filter(signal => signal is not :int), mutes, ms)
  }

  forward open_queue, release, received, exit_with_signal
}
