// Saves and opens designs in the current folder, and asks before anything would be lost. No other
// module may use files.
import file_changes { Snapshot }
import io
import ./design { Design }
import ./design_file
import ./dialog { Dialog }
import ./mistakes { Mistake }

pub data File { name: Text, contents: List<u8> }

// The file that was last saved or opened, as it was then, and its design. Until there is one, the
// design is a new session's.
pub type Archive { pub readonly last_file: File?, pub readonly design: Design }

pub fn Archive.new() -> Archive { Archive { last_file: none, design: Design.new() } }

// Whether a design has no unsaved changes.
pub spec fn is_saved(archive: Archive, design: Design) -> Bool { identical(design, archive.design) }

// Returns false if the design has unsaved changes, and the designer wants to keep them.
pub fn Archive.may_discard(self, design: Design, edit dialog: Dialog) -> Bool {
  claim if is_saved(self, design) {
    succeeds and result and Dialog.confirm never called
  } else if succeeds {
    Dialog.confirm returned result
  }

  claim Dialog.confirm.calls.size <= 1

  design.is_same_as(@design) or dialog.allows("Discard unsaved changes?")
}

fn path_of(name: Str) -> Path { "./{name}" }

fn cannot(verb: Str, name: Str, error: io.Error) -> Mistake {
  Mistake { message: "can't {verb} {name}: {error.reason}" }
}

// Whether the name is free, or is the last file's and that hasn't changed since.
fn Archive.may_replace(self, name: Str, seen: Snapshot) -> Bool {
  contents = seen.bytes else return true
  @last_file is some(last) and last.name == name and last.contents == contents
}

// Returns false if the designer would rather keep the file that has this name.
fn Archive.write(self, file: File, edit dialog: Dialog) -> Bool {
  // Without a yes, it replaces only the last file, and only if that's as it was.
  claim never uses files except [files.read, io.save, Snapshot.replace_if_unchanged]
  claim before io.save(path, contents, _) {
    Dialog.confirm returned true and path_of(file.name) returned path and contents == file.contents
  }

  claim before Snapshot.replace_if_unchanged(seen, path, contents, _) {
    path_of(file.name) returned path and contents == file.contents and match seen.bytes {
      some(found) => @last_file is some(last) and last.name == file.name and last.contents == found
      none => true
    }
  }

  claim if succeeds {
    result == (io.save returned _ or Snapshot.replace_if_unchanged returned _)
      and result != (Dialog.confirm returned false)
  }

  path = path_of(file.name)

  // A file that may not be read can't be compared, so it's asked about.
  found: Snapshot? = file_changes.snapshot(path) catch error {
    if error.reason is not :denied { fail cannot("save", file.name, error) }
    none
  }

  if found is some(seen) and @may_replace(file.name, seen) {
    // Nobody was asked, so this mustn't replace what another program has written since the look.
    seen.replace_if_unchanged(path, file.contents) catch error {
      fail cannot("save", file.name, error)
    }
  } else {
    if not dialog.allows("Replace {file.name}?") { return false }
    io.save(path, file.contents) catch error { fail cannot("save", file.name, error) }
  }

  true
}

// Returns the name that a `save` without one stands for.
fn Archive.implied_name(self, dialog: Dialog) -> Text {
  if dialog.has_gone_wrong {
    fail Mistake {
      message: "an earlier line was refused, so this may be the wrong design or file; "
        + "give a name: save NAME",
    }
  }

  @last_file?.name
    else fail Mistake { message: "nothing has been saved or opened yet, so give a name: save NAME" }
}

// With no name, it saves to the last file.
pub fn Archive.save(edit self, given_name: Text?, design: Design, edit dialog: Dialog) {
  claim never uses files except [Archive.write]
  claim before Archive.write(archive, file, _) {
    archive.last_file == (old self).last_file
      and file.name == (given_name else archive.last_file?.name)
      and any design_file.write(written) returned text {
        identical(written, design) and file.contents == text.bytes
      }
  }

  // Once a script has gone wrong, it writes only to a file that it names.
  claim before Archive.write(_, _, _) { given_name is not none or not old dialog.has_gone_wrong }

  // A design counts as saved only once it has been written.
  claim if fails or Dialog.confirm returned false {
    identical(self, old self)
  } else {
    is_saved(self, design) and any Archive.write(_, file, _) returned true { @last_file == file }
  }

  name = given_name else @implied_name(dialog)
  file = File { name, contents: design_file.write(design).into_bytes() }
  if not @write(file, edit dialog) { return }

  dialog.say("Saved {file.name}.")
  self = Archive { last_file: file, design }
}

pub fn Archive.open(edit self, name: Str, edit design: Design, edit dialog: Dialog) {
  claim never uses files except [files.read]

  // The question is only asked of a file that has proved good.
  claim before Dialog.confirm(_, _) { design_file.read returned _ }
  claim before design_file.read(contents) {
    any io.read(path, _) returned found { path_of(name) returned path and found == contents }
  }

  claim if fails or Dialog.confirm returned false {
    identical(self, old self) and identical(design, old design)
  } else {
    (is_saved(old self, old design) or Dialog.confirm returned true)
      and is_saved(self, design)
      and any design_file.read(contents) returned opened {
        identical(design, opened)
          and @last_file is some(file)
          and file.name == name
          and file.contents == contents
      }
  }

  contents = io.read(path_of(name)) catch error { fail cannot("open", name, error) }
  opened = design_file.read(contents) catch fault { fail Mistake { message: fault.describe(name) } }

  if not @may_discard(design, edit dialog) { return }

  dialog.say("Opened {name}.")
  self = Archive { last_file: File { name, contents }, design: opened }
  design = opened
}
