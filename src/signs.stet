// A run's signs of life: what it prints, and any change in its folder.
import file_details
import io
import system { FileTime, Stat }
import tasks
import ./config { Simulation }
import ./copying
import ./listing { Listing }
import ./report { say }

// Two of these are equal if there's been no sign of life between them.
pub type Signs {
  output: Stat?,
  files: Listing,
  folders: List<FileTime?>,  // when each last changed, which shows a file that came and went
}

// The output comes last, since a large folder takes a while.
fn Signs.new(top: io.Folder, stat_output: fn() -> Stat? fails io.Error) -> Signs {
  files = listing.all_in(top, skips_denied: true)
  var folders: List<FileTime?> = [last_change(top, "")]
  for name in files.folders() { folders.push(last_change(top, name)) }
  Signs { output: stat_output(), files, folders }
}

fn last_change(top: io.Folder, name: Str) -> FileTime? {
  file_details.metadata_in(top, name)?.changed
}

pub fn now(simulation: Simulation) -> Signs {
  output = simulation.store.path(:output_log)
  Signs(io.Folder.open_to_read(simulation.folder), () => io.stat(output))
}

// Reads one run's signs again and again.
pub type Monitor { sources: Sources? = none, has_complained: Bool = false }

// These stay open, since the run goes on writing to them even if they're renamed or removed.
type Sources { output: io.File, folder: io.Folder }

// `signs` is none if they couldn't be seen.
pub data Reading { signs: Signs?, began: MonotonicTime, ended: MonotonicTime }

pub fn Monitor.new() -> Monitor { Monitor {} }

pub fn Monitor.take_reading(edit self, simulation: Simulation) -> Reading {
  began = Clock.monotonic()
  signs: Signs? = @read_signs(simulation) catch e {
    if not tasks.is_canceled() and not replace(edit @has_complained, true) {
      say(simulation.name, "couldn't look for signs of life: {e}")
    }

    none
  }

  Reading { signs, began, ended: Clock.monotonic() }
}

// What a run prints to a full disk is lost, and some disks are full with a little still free.
const room_to_print = 1 << 20

fn Monitor.read_signs(edit self, simulation: Simulation) -> Signs {
  if @sources is none {
    @sources = Sources {
      output: io.open(simulation.store.path(:output_log)),
      folder: io.Folder.open_to_read(simulation.folder),
    }
  }

  sources = @sources else panic("they've been opened")
  copying.check_room(simulation.store.folder, room_to_print)
  Signs(sources.folder, () => sources.output.stat())
}
