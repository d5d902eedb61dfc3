// Saves designs in the current folder, and asks before anything would be lost. No other module may
// use files.
import file_changes { Snapshot }
import io
import ./commands { Mistake }
import ./design_file
import ./dialog { Dialog }
import ./plan { Plan }
import ./watering { Depths }

pub data File { name: Text, contents: List<u8> }

// The file that was last saved or opened, as it was then.
pub type Archive { pub readonly last_file: File? }

pub fn Archive.new() -> Archive { Archive { last_file: none } }

fn path_of(name: Str) -> Path { "./{name}" }

fn cannot(verb: Str, name: Str, error: io.Error) -> Mistake {
  Mistake { message: "can't {verb} {name}: {error.reason}" }
}

// Whether the name is free, or is the last file's and that hasn't changed since.
fn Archive.may_replace(self, name: Str, seen: Snapshot) -> Bool {
  contents = seen.bytes else return true
  @last_file is some(last) and last.name == name and last.contents == contents
}

// Returns false if the designer would rather keep the file that has this name.
fn Archive.write(self, file: File, edit dialog: Dialog) -> Bool {
  path = path_of(file.name)

  // A file that may not be read can't be compared, so it's asked about.
  found: Snapshot? = file_changes.snapshot(path) catch error {
    if error.reason is not :denied { fail cannot("save", file.name, error) }
    none
  }

  if found is some(seen) and @may_replace(file.name, seen) {
    // Nobody was asked, so this mustn't replace what another program has written since the look.
    seen.replace_if_unchanged(path, file.contents) catch error {
      fail cannot("save", file.name, error)
    }
  } else {
    if not dialog.allows("Replace {file.name}?") { return false }
    io.save(path, file.contents) catch error { fail cannot("save", file.name, error) }
  }

  true
}

// With no name, it saves to the last file.
pub fn Archive.save(edit self, given_name: Text?, plan: Plan, depths: Depths, edit dialog: Dialog) {
  name = given_name
    else @last_file?.name
    else fail Mistake { message: "nothing has been saved or opened yet, so give a name: save NAME" }
  file = File { name, contents: design_file.write(plan, depths).into_bytes() }
  if not @write(file, edit dialog) { return }

  Console.print("Saved {file.name}.")
  @last_file = file
}
