// Carries out `--save`. The file is written whole or not at all, the run's ending says which, and
// an edit that was made to the menu file during the run isn't undone.
import io
import ./failure { Failure }
import ./menu_writer
import ./plan { Plan }

// The menu file as it was read. `is_to_be_replaced` is whether `--save` named it then, which can't
// be asked later of a file that's been removed.
pub type Original {
  pub readonly path: Path,
  pub readonly contents: List<u8>,
  is_to_be_replaced: Bool,
}

// Reads the menu file, and notes what `save` will need to tell whether it has been edited.
pub fn read_original(path: Path, save_to: Path?) -> Original {
  // If a name can't be looked up, `save` asks again and says so.
  is_to_be_replaced = save_to is some(file) and (io.is_same_file(file, path) catch _ { false })
  Original { path, contents: io.read(path), is_to_be_replaced }
}

pub fn save(chosen: Plan, file: Path, original: Original) {
  claim if fails { fails Failure { problem: :not_saved, .. } }
  claim if succeeds { io.save called }
  claim before io.save(path, contents, _) {
    any menu_writer.write(planned) returned text {
      path == file and identical(planned, chosen) and contents == text.bytes
    }
  }

  // The menu file is only replaced if it has just been found to hold what was read.
  claim before io.save(path, _, _) {
    (not original.is_to_be_replaced and last io.is_same_file(path, original.path) returned false)
      or (last io.read(path, _) returned contents and contents == original.contents)
  }

  text = menu_writer.write(chosen) catch e { fail refusal("it couldn't be read back: {e.message}") }

  // A save can fail at its last sync, once the file has been replaced, and the error doesn't say
  // so. Finding the text there afterwards shows it, but only if the text wasn't there before.
  had_text_before = is_known_to_hold(file, text)

  // This comes last, to leave as little time as possible for an edit to be missed.
  is_edited = is_edited_menu(file, original) catch e { fail file_failure(e) }
  if is_edited { fail refusal("{file} has changed during the run") }

  io.save(file, text) catch e {
    was_replaced = not had_text_before and is_known_to_hold(file, text)
    if not was_replaced { fail file_failure(e) }
    Log.line("shorter-menus: the menu was saved, but may not survive a power cut: {e}")
  }
}

fn refusal(reason: Str) -> Failure {
  Failure { problem: :not_saved, message: "the menu wasn't saved, since {reason}" }
}

fn file_failure(error: io.Error) -> Failure {
  Failure { problem: :not_saved, message: "the menu wasn't saved: {error.unquoted()}" }
}

// Returns true if this is the menu file, under any name, and it no longer holds what was read.
fn is_edited_menu(file: Path, original: Original) -> Bool {
  (original.is_to_be_replaced or io.is_same_file(file, original.path))
    and not holds(file, original.contents)
}

// Only a regular file is read, since reading a pipe could wait forever.
fn holds(file: Path, contents: [u8]) -> Bool {
  if io.stat(file)?.kind is not some(:file) { return false }
  found = io.read(file, max_bytes: contents.size) catch io.Error { reason: :too_large, .. } {
    return false
  }

  found == contents
}

fn is_known_to_hold(file: Path, text: Str) -> Bool {
  holds(file, text) catch _ { false }
}
