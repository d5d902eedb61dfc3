// Helpers for the tests that run the real main on a simulated machine.
import tasks
import server/scenarios { CommandResult, HostProcess, run_command, write_file }
import ./main

pub fn with_tool(scene: fn()) { scenarios.run(main.main, autostart: false, scene) }

// Pipes the lines into a new session.
pub fn run(lines: [u8]) -> CommandResult { run_command("", input: lines) }

// Runs the lines in a folder that has these files, and checks the output and the exit code.
pub fn check_session(lines: Str, printed: Str, errors: [Text] = [], files: [(Str, Str)] = []) {
  with_tool(() => {
    for (name, contents) in files { write_file(name, contents) }

    expect run(lines) == CommandResult {
      exit_code: if errors.is_empty() { 0 } else { 1 },
      stdout: "{printed}\n",
      stderr: errors.map(error => "{error}\n").join(""),
    }
  })
}

// What the program printed after some lines, and whether it wrote an error.
pub data Reply { text: Text = "", is_refused: Bool = false }

// Sends lines to a session that goes on.
pub fn send(process: HostProcess, lines: Str) -> Reply {
  (printed, errors) = (process.stdout().size, process.stderr().size)
  process.type_text("{lines}\n")
  _ = tasks.sleep(1m)  // Time is simulated, so this just lets the program get to its next read.
  expect process.exit_code() is none
  Reply { text: process.stdout()[printed..], is_refused: process.stderr().size > errors }
}

// Zone 1 gets a and b, and is full. Zone 2 gets c, and valve 3 is free.
pub const garden = """
  supply 10
  valves 3
  head a 5 1.5 lawn
  head b 5 1.6 lawn
  head c 3 1.6 lawn
  plan
  """

pub const garden_plan = """
  Supply 10.00 gpm, 3 valves, rates within 10%.
  Zone 1: 10.00 gpm, 1.50 to 1.60 in/h, run 20 min
    lawn (0.50 in): a, b
  Zone 2: 3.00 gpm, 1.60 to 1.60 in/h, run 19 min
    lawn (0.50 in): c
  3 of 3 heads placed, on 2 valves.

  """

// Enters the garden and then these lines, and returns what the lines printed.
pub fn after_garden(lines: [u8]) -> CommandResult {
  outcome = run(concat([garden, "\n", lines]))
  expect outcome.stdout.starts_with(garden_plan)
  CommandResult { ..outcome, stdout: outcome.stdout.trim_prefix(garden_plan) }
}
