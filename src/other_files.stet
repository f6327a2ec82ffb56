// The files beside a checkpoint, which a save may write too, such as one that it then renames.
import file_details
import io
import ./listing { Listing, Selection }
import ./report { first_few, say }

// What they were like at a save signal.
pub type OtherFiles { ignored: Selection, files: Listing, already_open: Set<Identity> }

// A log is the same file after a rename, and one that takes its name isn't.
data Identity { device: Int, inode: Int }

pub fn OtherFiles.new(folder: io.Folder, ignored: Selection) -> OtherFiles {
  files = list_beside(ignored, folder)
  already_open = Set.of(open_files(folder, files).map(file => file.1))
  OtherFiles { ignored, files, already_open }
}

// The name of one that's open for writing, and wasn't at the signal.
pub fn OtherFiles.newly_open(self, folder: io.Folder) -> Text? {
  files = open_files(folder, list_beside(@ignored, folder))
  files.first_where(file => not @already_open.has(file.1))?.0
}

// Warns of those that were written since the signal and are still there, once for each. A file
// that's been left out of the checkpoint can't be told from a log, so that's all that can be done.
pub fn OtherFiles.warn(self, simulation_name: Str, folder: io.Folder, edit warned: Set<Text>) {
  now = list_beside(@ignored, folder) catch e {
    return say(simulation_name, "couldn't look for other files: {e}")
  }

  names = now.written_since(@files).sorted().filter(name => not warned.has(name))
  if names.is_empty() { return }
  warned.extend(names)
  advice: LogLine =
    "Add what a restart needs to `checkpoint`, and what it can do without to `trial.skip`"
  say(
    simulation_name,
    "a resume won't put back {first_few(names)}, which changed during the save. {advice}",
  )
}

// A folder that can't be read mustn't stop a save.
fn list_beside(ignored: Selection, folder: io.Folder) -> Listing {
  ignored.list_uncovered(folder, skips_denied: true)
}

fn open_files(folder: io.Folder, files: Listing) -> List<(Text, Identity)> {
  files.entries.filter_map(entry => {
    if entry.kind is not :file(_) or folder.is_open_for_writing(entry.name) != true { return none }
    found = try file_details.metadata_in(folder, entry.name)
    (entry.name, Identity { device: found.device, inode: found.inode })
  })
}
