import system { FakeDisk }

fn disk() -> FakeDisk {
  var fake = FakeDisk.new()
  for name in ["params", "a.chk", "out/log", "out/b.chk", "out/restart/0", "out/restart/deep/1"] {
    fake.files["run/{name}"] = name.bytes
  }

  fake
}

with Fs, Disk, FileInfo, FileControl = disk()

const checkpoint = Selection { patterns: ["*.chk", "out/restart"] }

fn look() -> Listing { checkpoint.list(io.Folder.open_to_read("run")) }

fn Listing.text(self) -> Text { @entries.map(entry => entry.name).sorted().join(" ") }

test "a pattern takes in what's below a folder, and a star doesn't cross a slash" {
  expect look().text() == "a.chk out/restart out/restart/0 out/restart/deep out/restart/deep/1"
  expect checkpoint.list_uncovered(io.Folder.open_to_read("run")).text()
    == "out out/b.chk out/log params"
}

test "namesakes are the files that a copy would write over, wherever they are" {
  top = io.Folder.open_to_read("run")
  for name in ["a.chk", "out/restart/0", "out/restart/deep/1"] { Fs.files["proven/{name}"] = [] }
  proven = all_in(io.Folder.open_to_read("proven"))
  io.remove("run/out/restart/0")
  io.save("run/out/restart/2", "newer")
  expect proven.namesakes_in(top).text() == "a.chk out/restart/deep/1"
  expect proven.namesakes_in(top, along_with: Selection { patterns: ["*/log"] }).text()
    == "a.chk out/log out/restart/deep/1"
}

test "only a write to the checkpoint counts as one" {
  before = look()
  io.save("run/out/log", "more")
  io.remove("run/a.chk")
  expect not look().has_writes_since(before)
  io.save("run/out/restart/0", "again")
  expect look().has_writes_since(before)
}

test "the fingerprint follows the files, and ignores empty folders" {
  before = look().fingerprint()
  io.make_folders("run/out/restart/empty")
  expect look().fingerprint() == before
  io.save("run/new.chk", "")
  expect look().fingerprint() != before
}

test "a link has to stay inside the checkpoint" {
  file_details.make_symlink("../../a.chk", "run/out/restart/latest")
  expect look().outward_link() is none
  file_details.make_symlink("params", "run/z.chk")
  expect look().outward_link() == "z.chk"
}

expect destination("a/link", "./b//c") == "a/b/c"
expect destination("a/link", "../../b") is none
expect destination("link", "/etc") is none

test "a link that hides no selected file isn't in the way" {
  for (target, link) in [("out", "latest"), ("params", "input"), ("gone", "dangling")] {
    file_details.make_symlink(system.any_path(target), "run/{link}")
  }

  top = io.Folder.open_to_read("run")
  expect Selection { patterns: ["*/restart"] }.link_in_the_way(top) is none
  expect checkpoint.link_in_the_way(top) is none
  expect Selection { patterns: ["latest/restart"] }.link_in_the_way(top) == "latest"
}
