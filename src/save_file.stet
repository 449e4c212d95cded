// The file that a season is kept in.
import file_changes
import file_details
import io

pub type ChangedElsewhere {}

pub ChangedElsewhere is Shown {
  fn text(self) -> LogLine { "another program has changed the file" }
}

// `ours` is what this run knows that the file may hold: what it last read or saved there, and each
// save that has failed since, because a failed save may still have replaced the file.
pub type SaveFile { path: Path, ours: List<List<u8>>, is_settled: Bool = true }

// Returns the file, and what it holds if it exists.
pub fn open(path: Path) -> (SaveFile, List<u8>?) {
  contents = contents_of(path) else return (SaveFile { path, ours: [] }, none)
  (SaveFile { path, ours: [contents] }, contents)
}

// This refuses a pipe or a device, since reading one might never end.
fn contents_of(path: Path) -> List<u8>? {
  file_details.open_regular_file(path).read_all() catch e {
    if e.reason is :missing { return none }

    // This names it as the player did, where the library would call a folder "./folder".
    fail io.error(path, e.reason)
  }
}

type Rehearsed {}

// Fails if the bytes need saving and can't be written, but leaves every file as it is.
pub fn SaveFile.rehearse(self, encoded: List<u8>) {
  if @ours.has(encoded) { return }
  file_changes.save_by_writer(@path, f: (edit draft) => {
    draft.add(encoded)
    draft.sync()

    // This drops the draft, where returning would put it in the file's place.
    fail Rehearsed {}
  }) catch Rehearsed(_) {}
}

// Writes the bytes unless the file has them. This won't overwrite what another run has saved.
pub fn SaveFile.save(edit self, encoded: List<u8>) {
  if @is_settled and @ours.has(encoded) and contents_of(@path) == encoded { return }
  @is_settled = false
  @ours.push_unique(encoded)
  io.update(@path, found => {
    if found is some(contents) and not @ours.any(known => known == contents) {
      fail ChangedElsewhere {}
    }

    copy encoded
  })

  (@ours, @is_settled) = ([encoded], true)
}
