// Reads the designer's lines, and asks them questions. Heads are picked from a menu at a terminal,
// and everything else is plain lines.
import io
import screen_io
import system
import terminal
import extra/prompt
import ./commands
import ./keyboard { Keyboard, SparingCtrlC }
import ./mistakes { Mistake }

// Where the lines come from. It's worked out once, as the program starts.
pub table Mode | is_typed: Bool {
  piped        | false  // a file or a pipe
  plain        | true   // a terminal that can't draw a menu
  screen       | true   // any other terminal
}

pub fn detect_mode() -> Mode {
  if not Terminal.is_terminal(:input) { return :piped }
  if Env.get("TERM") == "dumb" { :plain } else { :screen }
}

// `has_gone_wrong` is whether a line from a file or a pipe has been refused. A designer who types
// sees each refusal, but a script goes on as if the line had worked.
pub type Dialog {
  pub readonly mode: Mode,
  pub readonly has_gone_wrong: Bool = false,
  line_number: Int = 0,
  keyboard: Keyboard,
}

pub fn Dialog.new(mode: Mode, keyboard: Keyboard) -> Dialog { Dialog { mode, keyboard } }

// A report is what a command prints, and a prompt is the label that a line is typed after.
type Purpose = report | question | prompt

type Stream = buffered_output | output | error

// A designer who types has to see questions and prompts, even if the output goes to a file. Prompts
// go where menus are drawn, which is standard error if that's a terminal.
//
// The streams are looked at each time, since a terminal that has hung up no longer counts as one.
fn Dialog.stream_for(self, purpose: Purpose) -> Stream {
  if not @mode.is_typed { return :buffered_output }

  match purpose {
    :question | :prompt if not Terminal.is_terminal(:output) => :error
    :prompt if Terminal.is_terminal(:error) => :error
    else => :output
  }
}

fn print_line(stream: Stream, line: Str) {
  match stream {
    :buffered_output => Console.print(line)
    :error => io.print_error(line)

    // In a pipeline, Ctrl-C ends the program that reads the output, and a plain print would then
    // end this one. So the designer gets the rest on the terminal.
    :output => io.write_stdout("{line}\n") catch error {
      if error.reason is :closed { io.print_error(line) } else { Console.print(line) }
    }
  }
}

pub fn Dialog.say(self, line: Str) {
  claim Console.print(line) called or io.write_stdout("{line}\n".bytes) called

  print_line(@stream_for(:report), line)
}

fn Dialog.ask(self, line: Str) { print_line(@stream_for(:question), line) }

fn Dialog.show_prompt(self, text: Str) {
  if @stream_for(:prompt) is :error { _ = Stderr.write(text) } else { Stdout.write(text) }
}

// Says why the last line wasn't carried out.
pub fn Dialog.refuse(edit self, mistake: Mistake) {
  if @mode.is_typed {
    io.print_error("error: {mistake.message}")
  } else {
    io.print_error("line {@line_number}: {mistake.message}")
    @has_gone_wrong = true
  }
}

// If part of a line came before Ctrl-D, that ends it, unless it `needs_enter`. Ctrl-C drops it.
fn Dialog.read_typed(edit self, label: Str, needs_enter: Bool) -> List<u8>? {
  @show_prompt(label)
  line = @keyboard.read_line()
  if line.ending is not :enter { @show_prompt("\n") }

  match line.ending {
    :ctrl_c => fail screen_io.Interrupted {}
    :ctrl_d if needs_enter or line.is_empty() => none
    :ctrl_d | :enter => line.bytes()
  }
}

// Returns none at the end of the input, and fails with Interrupted at Ctrl-C. Only a designer who
// types sees the label.
fn Dialog.read_line(edit self, label: Str = "> ", needs_enter: Bool = false) -> Text? {
  bytes = try if @mode.is_typed {
    @read_typed(label, needs_enter)
  } else {
    io.read_stdin_line(system.no_limit)
  }

  @line_number += 1
  commands.decode(bytes)
}

// Returns none at the end of the input, and at Ctrl-C, which acts as Ctrl-D does.
pub fn Dialog.read_command(edit self) -> Text? {
  @read_line() catch screen_io.Interrupted(_) { none }
}

// Ctrl-C means no.
//
// The answer is read as a command is. extra/prompt's question would lose pasted commands: it
// changes the terminal's mode under them, and takes a whole paste for one answer.
pub fn Dialog.confirm(edit self, question: Str) -> Bool {
  claim if succeeds and result {
    last Dialog.read_line returned some(typed) and typed.trim().lower_ascii() is "yes" | "y"
  }

  {
    if @mode is :screen { @confirm_on_screen(question) } else { @confirm_by_line(question) }
  } catch screen_io.Interrupted(_) {
    false
  }
}

// Ctrl-D and Enter by itself are a no.
fn Dialog.confirm_on_screen(edit self, question: Str) -> Bool {
  answer = @read_line("{question} [y/N] ", needs_enter: true) else return false
  not answer.trim().is_empty() and is_yes(answer)
}

fn Dialog.confirm_by_line(edit self, question: Str) -> Bool {
  @ask("{question} (yes or no)")
  answer = @read_line(needs_enter: true)
    else fail Mistake { message: "the input ended before a yes or no" }
  is_yes(answer)
}

// Refuses an answer that's neither a yes nor a no.
fn is_yes(answer: Str) -> Bool {
  match answer.trim().lower_ascii() {
    "yes" | "y" => true
    "no" | "n" => false
    else => fail Mistake { message: "expected yes or no, so nothing was changed" }
  }
}

// Asks whether to go ahead with a command, and says so if it's called off.
pub fn Dialog.allows(edit self, question: Str) -> Bool {
  if @confirm(question) { return true }
  @say("Nothing was changed.")
  false
}

// Returns the indexes of the choices that the designer picks. Esc and Ctrl-C pick nothing.
pub fn Dialog.choose(edit self, title: Str, choices: List<Text>) -> List<Size> {
  if @mode is not :screen { return @choose_by_line(title, choices) }

  var menu = prompt.Menu.new(title, choices)
  with Signals = SparingCtrlC {} {
    terminal.prompt(screen => with screen_io.ScreenIo = screen {
      marked = menu.multi_select() catch screen_io.Interrupted(_) { none }
      marked else []
    }) catch terminal.NoTerminal(_) {
      @choose_by_line(title, choices)
    }
  }
}

fn Dialog.choose_by_line(edit self, title: Str, choices: [Text]) -> List<Size> {
  @ask("{title} (their numbers, or a blank line for none):")
  for index, choice in choices { @ask("  {index + 1}. {choice}") }

  line = @read_line() catch screen_io.Interrupted(_) { return [] }
  answer = line else fail Mistake { message: "the input ended before heads were picked" }
  answer.words().map(word => {
    if word.to_int() is some(number) and 1 <= number <= choices.size { return number - 1 }
    fail Mistake { message: "expected numbers from 1 to {choices.size}, not {word}" }
  })
}
