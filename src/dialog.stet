// Reads the designer's lines, and asks them questions. Heads are picked from a menu at a terminal,
// and everything else is plain lines.
import io
import screen_io
import system
import terminal
import extra/prompt
import ./commands
import ./keyboard { Keyboard, SparingCtrlC }
import ./mistakes { Mistake }

// `is_typed` is whether the input is a terminal, and not a file or a pipe.
pub type Dialog {
  pub readonly is_typed: Bool,
  pub readonly line_number: Int = 0,
  keyboard: Keyboard,
}

pub fn Dialog.new(is_typed: Bool, keyboard: Keyboard) -> Dialog { Dialog { is_typed, keyboard } }

// Returns none at the end of the input, and fails with Interrupted at Ctrl-C. Only a designer who
// types sees the label.
pub fn Dialog.read_line(edit self, label: Str = "> ", needs_enter: Bool = false) -> Text? {
  bytes = try if @is_typed {
    @keyboard.read_line(label, needs_enter)
  } else {
    io.read_stdin_line(system.no_limit)
  }

  @line_number += 1
  commands.decode(bytes)
}

// Prints a line of output. In a pipeline, Ctrl-C ends the program that reads it, and a plain print
// would then end this one. So a designer who types gets the rest on the terminal.
pub fn Dialog.say(self, line: Str) {
  claim Console.print(line) called or io.write_stdout("{line}\n".bytes) called

  if not @is_typed { return Console.print(line) }
  io.write_stdout("{line}\n") catch error {
    if error.reason is :closed { io.print_error(line) } else { Console.print(line) }
  }
}

// Prints a line of a question where whoever answers will see it.
fn Dialog.ask(self, line: Str) {
  if @is_typed and not Terminal.is_terminal(:output) { io.print_error(line) } else { @say(line) }
}

// Whether the designer types at a terminal that can draw a menu.
fn Dialog.has_screen(self) -> Bool { @is_typed and Env.get("TERM") != "dumb" }

// Ctrl-C means no. On a screen, so do Ctrl-D and Enter by itself.
//
// The answer is read as a command is. extra/prompt's question would lose pasted commands: it
// changes the terminal's mode under them, and takes a whole paste for one answer.
pub fn Dialog.confirm(edit self, question: Str) -> Bool {
  claim if succeeds and result {
    last Dialog.read_line returned some(typed) and typed.trim().lower_ascii() is "yes" | "y"
  }

  has_screen = @has_screen()
  if not has_screen { @ask("{question} (yes or no)") }
  label: Text = if has_screen { "{question} [y/N] " } else { "> " }
  line = @read_line(label, needs_enter: true) catch screen_io.Interrupted(_) { return false }
  match line?.trim().lower_ascii() {
    some("yes" | "y") => true
    some("no" | "n") => false
    some("") | none if has_screen => false
    some(_) => fail Mistake { message: "expected yes or no, so nothing was changed" }
    none => fail Mistake { message: "the input ended before a yes or no" }
  }
}

// Asks whether to go ahead with a command, and says so if it's called off.
pub fn Dialog.allows(edit self, question: Str) -> Bool {
  if @confirm(question) { return true }
  @say("Nothing was changed.")
  false
}

// Returns the indexes of the choices that the designer picks. Esc and Ctrl-C pick nothing.
pub fn Dialog.choose(edit self, title: Str, choices: List<Text>) -> List<Size> {
  if not @has_screen() { return @choose_by_line(title, choices) }

  var menu = prompt.Menu.new(title, choices)
  with Signals = SparingCtrlC {} {
    terminal.prompt(screen => with screen_io.ScreenIo = screen {
      marked = menu.multi_select() catch screen_io.Interrupted(_) { none }
      marked else []
    }) catch terminal.NoTerminal(_) {
      @choose_by_line(title, choices)
    }
  }
}

fn Dialog.choose_by_line(edit self, title: Str, choices: [Text]) -> List<Size> {
  @ask("{title} (their numbers, or a blank line for none):")
  for index, choice in choices { @ask("  {index + 1}. {choice}") }

  line = @read_line() catch screen_io.Interrupted(_) { return [] }
  answer = line else fail Mistake { message: "the input ended before heads were picked" }
  answer.words().map(word => {
    if word.to_int() is some(number) and 1 <= number <= choices.size { return number - 1 }
    fail Mistake { message: "expected numbers from 1 to {choices.size}, not {word}" }
  })
}
