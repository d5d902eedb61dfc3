// Reads the designer's lines, and asks them questions.
import io
import system
import ./commands { Mistake }

// `is_typed` is whether the input is a terminal, and not a file or a pipe.
pub type Dialog { pub readonly is_typed: Bool, pub readonly line_number: Int = 0 }

pub fn Dialog.new() -> Dialog { Dialog { is_typed: Terminal.is_terminal(:input) } }

// Returns none at the end of the input.
pub fn Dialog.read_line(edit self) -> Text? {
  if @is_typed {
    _ = Stdout.flush()
    _ = Stderr.write("> ".bytes)
  }

  // This reads nothing past the line, so a menu gets the keys that come after it.
  bytes = try io.read_stdin_line(system.no_limit)
  @line_number += 1

  line = bytes.utf8() else fail Mistake { message: "the line isn't UTF-8" }
  if line.char_list().any(char => char != '\t' and char.is_unsafe_to_print()) {
    fail Mistake { message: "the line has a control character" }
  }

  line
}

pub fn Dialog.confirm(edit self, question: Str) -> Bool {
  Console.print("{question} (yes or no)")
  answer = @read_line() else fail Mistake { message: "the input ended before a yes or no" }
  match answer.trim().lower_ascii() {
    "yes" | "y" => true
    "no" | "n" => false
    else => fail Mistake { message: "expected yes or no, so nothing was changed" }
  }
}
