// Copies files with their holes, modes and times. Nothing here syncs.
import error
import file_details
import io
import printf
import system { Disk }
import tasks
import unix { FileControl, FileInfo }
import ./holes { Holes }
import ./listing { Details, Entry, Listing }

const chunk_size = 1 << 20

pub fn copy_all(from: io.Folder, to: io.Folder, files: Listing) {
  for entry in files.entries { copy_entry(from, to, entry) }
}

pub fn copy_entry(from: io.Folder, to: io.Folder, entry: Entry) {
  // It only adds to a Folder, and never opens a path to change it.
  claim never uses files except [
    files.read,
    Holes,
    io.Folder.make_folders,
    io.Folder.create_new,
    make_link,
    io.File.resize,
    io.File.write_at,
    io.File.close,
    Disk.copy_range,
    file_details.set_metadata,
  ]

  parent = listing.parent_of(entry.name)
  if parent != "" { to.make_folders(parent, durable: false) }
  match entry.kind {
    // The copy has to be filled and removed, even if the original is read-only.
    :folder(mode) => to.make_folders(entry.name, mode: mode | 0o700, durable: false)
    :file(details) => copy_file(from, to, entry.name, details)
    :link(target) => make_link(to, entry.name, target)
  }
}

pub fn make_link(top: io.Folder, path: Str, target: Str) {
  claim never uses files except [files.read, FileControl.any_link_in]

  top.with_parent(path, (folder, name) => {
    (target_bytes, name_bytes) = (system.raw_name_bytes(target), system.raw_name_bytes(name))
    if FileControl.any_link_in(target_bytes, folder.handle, name_bytes) is :failed(e) { fail e }
  })
}

// Only the runs of data are read or written, so a hole costs neither space nor time.
fn copy_file(from: io.Folder, to: io.Folder, name: Str, details: Details) {
  source = from.open(name)
  target = to.create_new(name, none, mode: 0o600)
  size = source.size()
  target.resize(size)
  path = system.raw_name_bytes(source.name)
  var at: Size = 0
  while at < size {
    next = Holes.next_data(path, at) catch e {
      if not from.exists(name) { fail source.error(:missing) }
      fail error.other("{source.name}: {e}")
    }

    extent = next else break
    at = extent.start
    end = min(extent.end, size)
    while at < end {
      at += copy_chunk(source, target, at, min(end - at, chunk_size))
    }
  }

  file_details.set_metadata(target, mode: details.mode, modified: details.modified)
  target.close()
}

// Returns how many bytes it copied. The kernel copies or shares the blocks itself where it can.
fn copy_chunk(source: io.File, target: io.File, at: Size, size: Size) -> Size {
  if not tasks.yield_now() { fail source.error(:canceled) }
  match Disk.copy_range(source.handle, at, target.handle, at, size) {
    :ok(count) if count > 0 => return count
    :ok(_) | :failed(:cross_device | :invalid | :unsupported) => {}
    :failed(reason) => fail target.error(reason)
    :timed_out | :canceled | :malformed => fail target.error(:busy)
  }

  chunk = source.read_exact(at, size) else fail source.error(:changed)
  target.write_at(at, chunk)
  size
}

// The free bytes on the folder's disk, or none if it doesn't say.
pub fn room_in(folder: Path) -> Int? {
  match FileInfo.disk_space(folder) {
    :ok(space) => if space.total > 0 { space.available } else { none }
    :failed(reason) => fail io.error(folder, reason)
  }
}

// A copy that filled the disk could break the live run, which often shares it.
pub fn check_room(folder: Path, needed: Int) {
  if room_in(folder) is some(room) and room < needed {
    fail error.other("{folder} needs {size_text(needed)} of room, and has {size_text(room)}")
  }
}

pub fn size_text(bytes: Int) -> LogLine { system.unquoted_line(printf.format_size(bytes, :binary)) }
