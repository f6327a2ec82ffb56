import glue
import system { FakeDisk }
import ./fakes { FakeHoles }
import ./holes { Extent }

with Fs, Disk, FileInfo, FileControl = FakeDisk.new(), Holes = FakeHoles {}

fn list(folder: Path) -> Listing { listing.all_in(io.Folder.open_to_read(folder)) }

fn copy_a_to_b() {
  copy_all(io.Folder.open_to_read("a"), io.Folder.open_or_create("b"), list("a"))
}

test "a copy has the same files, links, modes and times" {
  Fs.files["a/deep/er/file"] = copy "stars".bytes
  Fs.files["a/empty"] = []
  file_details.chmod("a/empty", 0o555)
  file_details.make_symlink("deep/er", "a/latest")
  _ = tasks.sleep(1h)
  copy_a_to_b()
  expect list("b").fingerprint() == list("a").fingerprint()
  expect io.read_text("b/latest/file") == "stars"
  expect file_details.metadata("b/empty", false)?.mode == 0o555
}

test "only the data is written, with or without the kernel's help"
    with Holes = FakeHoles {
      extents: [Extent { start: 4096, end: 8192 }, Extent { start: 1 << 20, end: (2 << 20) + 5 }],
    } {
  var contents = List.filled(3 << 20, u8(0))
  for extent in Holes.extents {
    for at in extent.start..extent.end { contents[at] = u8(at % 251) }
  }

  io.make_folders("a")
  io.save("a/sparse", contents)
  free_before = Fs.free_bytes
  if each(true, false) { Disk.copy_range.answer_next(:failed(:cross_device)) }
  copy_a_to_b()
  expect free_before - Fs.free_bytes == 4096 + (1 << 20) + 5
  expect io.read("b/sparse") == contents
}

type Layout = List<Bool> where it.size <= 8

// Each block is data or a hole, and the last may be short.
test "any layout of holes is copied exactly" (layout: Layout, shortfall: u8) {
  var contents = List<u8>(), extents = List<Extent>(), data_size = 0
  for index, is_data in layout {
    size = if index == layout.size - 1 { 4096 - Int(shortfall) } else { 4096 }
    if is_data {
      extents.push(Extent { start: contents.size, end: contents.size + size })
      data_size += size
    }

    contents.grow_by(size, if is_data { u8(index + 1) } else { 0 })
  }

  io.make_folders("a")
  io.save("a/sparse", contents)
  free_before = Fs.free_bytes
  with Holes = FakeHoles { extents } { copy_a_to_b() }
  expect io.read("b/sparse") == contents and free_before - Fs.free_bytes == data_size
}

test "a copy that runs out of room fails" {
  Fs.files["a/file"] = List.filled(10_000, u8(1))
  Fs.free_bytes = 5000
  expect check_room("a", 10_000) fails error.Error { .. }
  expect copy_a_to_b() fails io.Error { reason: :full, .. }
}

data VanishingHoles { removes_file: Bool }

VanishingHoles is Holes {
  fn next_data(self, _path: [u8], _from: Size) -> Extent? fails glue.LibraryError {
    if @removes_file { _ = Fs.files.swap_remove("a/file") }
    fail glue.LibraryError { message: "it can't be opened" }
  }
}

test "a file whose holes can't be found isn't copied as one big hole" {
  Fs.files["a/file"] = copy "stars".bytes
  with Holes = VanishingHoles { removes_file: false } {
    expect copy_a_to_b() fails error.Error { .. }
  }
}

test "a file that vanishes as it's copied is reported as missing" {
  Fs.files["a/file"] = copy "stars".bytes
  with Holes = VanishingHoles { removes_file: true } {
    expect copy_a_to_b() fails io.Error { reason: :missing, .. }
  }
}
