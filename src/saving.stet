// Saves a puzzle's sheets, and checks beforehand that they can be saved. Each check makes the
// folder if it's missing.
import io
import markup
import ./referee { Verified }
import ./sheets { key_sheet, puzzle_sheet }

pub type Sheet = puzzle | key

fn Sheet.path_in(self, folder: Path, name: Str) -> Path {
  file_name = "{name}-{@name}.svg"
  "{folder}/{file_name}"
}

// Fails if the folder takes no new files. It tries a name that no sheet has, so each puzzle still
// needs `check_sheet_names`.
pub fn check_folder(folder: Path) {
  io.make_folders(folder)
  rehearse_save("{folder}/.islands-trial") catch e { fail io.error(folder, e.reason) }
}

// Fails if either sheet couldn't be saved under this name.
pub fn check_sheet_names(folder: Path, name: Str) {
  io.make_folders(folder)
  for sheet in Sheet.all { rehearse_save(sheet.path_in(folder, name)) }
}

type CalledOff {}

// A save that's called off before it writes anything meets the same refusals as a real one, and
// leaves any old file as it was.
fn rehearse_save(path: Path) {
  io.save_with(path, _ => fail CalledOff {}) catch CalledOff(_) {}
}

pub fn save_sheets(verified: Verified, caption: Str, folder: Path, name: Str) {
  save(:puzzle, folder, name, puzzle_sheet(verified.puzzle, caption))
  save(:key, folder, name, key_sheet(verified, caption))
}

pub fn save(sheet: Sheet, folder: Path, name: Str, picture: Html) {
  claim if succeeds {
    io.save(sheet.path_in(folder, name), picture.text().bytes) returned _
  }

  path = sheet.path_in(folder, name)
  io.save(path, picture.text())
  io.print_error("saved {path}")
}

pub spec fn has_both_sheets(name: Str) -> Bool {
  save(sheet: :puzzle, name: name) returned _ and save(sheet: :key, name: name) returned _
}
