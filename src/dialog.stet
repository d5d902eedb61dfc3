// Reads the designer's lines, and asks them questions: by a menu at a terminal, and otherwise by
// plain lines.
import io
import screen_io
import system
import terminal
import extra/prompt
import ./commands { Mistake }
import ./keyboard { Keyboard, with_screen }

// `is_typed` is whether the input is a terminal, and not a file or a pipe.
pub type Dialog {
  pub readonly is_typed: Bool,
  pub readonly line_number: Int = 0,
  keyboard: Keyboard,
}

pub fn Dialog.new(is_typed: Bool, keyboard: Keyboard) -> Dialog { Dialog { is_typed, keyboard } }

// Returns none at the end of the input, and fails with Interrupted at Ctrl-C.
pub fn Dialog.read_line(edit self, needs_enter: Bool = false) -> Text? {
  if @is_typed { _ = Stderr.write("> ") }

  bytes = try if @is_typed {
    @keyboard.read_line(needs_enter)
  } else {
    io.read_stdin_line(system.no_limit)
  }

  @line_number += 1
  commands.decode(bytes)
}

// Prints a line of output. In a pipeline, Ctrl-C ends the program that reads it, and a plain print
// would then end this one. So a designer who types gets the rest on the terminal.
pub fn Dialog.say(self, line: Str) {
  claim Console.print(line) called or io.write_stdout("{line}\n".bytes) called

  if not @is_typed { return Console.print(line) }
  io.write_stdout("{line}\n") catch error {
    if error.reason is :closed { io.print_error(line) } else { Console.print(line) }
  }
}

// Prints a line of a question where whoever answers will see it.
fn Dialog.ask(self, line: Str) {
  if @is_typed and not Terminal.is_terminal(:output) { io.print_error(line) } else { @say(line) }
}

// Enter by itself, and Ctrl-C, both mean no.
pub fn Dialog.confirm(edit self, question: Str) -> Bool {
  claim before prompt.confirm(_, if_enter) { if_enter == false }
  claim if succeeds and result {
    prompt.confirm returned true or Dialog.confirm_by_line returned true
  }

  if not @is_typed { return @confirm_by_line(question) }

  with_screen(screen => with screen_io.ScreenIo = screen {
    prompt.confirm(question, false) catch screen_io.Interrupted(_) { false }
  }) catch terminal.NoTerminal(_) {
    @confirm_by_line(question)
  }
}

// Asks whether to go ahead with a command, and says so if it's called off.
pub fn Dialog.allows(edit self, question: Str) -> Bool {
  if @confirm(question) { return true }
  @say("Nothing was changed.")
  false
}

fn Dialog.confirm_by_line(edit self, question: Str) -> Bool {
  claim if succeeds and result {
    last Dialog.read_line returned some(typed) and typed.trim().lower_ascii() is "yes" | "y"
  }

  @ask("{question} (yes or no)")
  line = @read_line(needs_enter: true) catch screen_io.Interrupted(_) { return false }
  answer = line else fail Mistake { message: "the input ended before a yes or no" }
  match answer.trim().lower_ascii() {
    "yes" | "y" => true
    "no" | "n" => false
    else => fail Mistake { message: "expected yes or no, so nothing was changed" }
  }
}

// Returns the indexes of the choices that the designer picks. Esc and Ctrl-C pick nothing.
pub fn Dialog.choose(edit self, title: Str, choices: List<Text>) -> List<Size> {
  if not @is_typed { return @choose_by_line(title, choices) }

  var menu = prompt.Menu.new(title, choices)
  with_screen(screen => with screen_io.ScreenIo = screen {
    marked = menu.multi_select() catch screen_io.Interrupted(_) { none }
    marked else []
  }) catch terminal.NoTerminal(_) {
    @choose_by_line(title, choices)
  }
}

fn Dialog.choose_by_line(edit self, title: Str, choices: [Text]) -> List<Size> {
  @ask("{title} (their numbers, or a blank line for none):")
  for index, choice in choices { @ask("  {index + 1}. {choice}") }

  line = @read_line() catch screen_io.Interrupted(_) { return [] }
  answer = line else fail Mistake { message: "the input ended before heads were picked" }
  answer.words().map(word => {
    if word.to_int() is some(number) and 1 <= number <= choices.size { return number - 1 }
    fail Mistake { message: "expected numbers from 1 to {choices.size}, not {word}" }
  })
}
