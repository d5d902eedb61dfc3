// Helpers for the tests that run the real main on a simulated machine.
import tasks
import server/scenarios { CommandResult, HostProcess, run_command, write_file }
import ./main

pub fn with_tool(scene: fn()) { scenarios.run(main.main, autostart: false, scene) }

// Pipes the lines into a new session.
pub fn run(lines: [u8]) -> CommandResult { run_command("", input: lines) }

// Runs the lines in a folder that has these files, and checks the output and the exit code.
pub fn check_session(lines: Str, printed: Str, errors: [Text] = [], files: [(Str, Str)] = []) {
  with_tool(() => {
    for (name, contents) in files { write_file(name, contents) }

    expect run(lines) == CommandResult {
      exit_code: if errors.is_empty() { 0 } else { 1 },
      stdout: "{printed}\n",
      stderr: errors.map(error => "{error}\n").join(""),
    }
  })
}

// What the program printed after some lines, and whether it wrote an error.
pub data Reply { text: Text = "", is_refused: Bool = false }

// Sends lines to a session that goes on.
pub fn send(process: HostProcess, lines: Str) -> Reply {
  (printed, errors) = (process.stdout().size, process.stderr().size)
  process.type_text("{lines}\n")
  _ = tasks.sleep(1m)  // Time is simulated, so this just lets the program get to its next read.
  expect process.exit_code() is none
  Reply { text: process.stdout()[printed..], is_refused: process.stderr().size > errors }
}
