import system { FakeDisk }

const files: List<Text> = ["/w/a/x", "/w/a/y", "/w/a/deep/z", "/w/ab", "/w/b/x"]
const paths: List<Text> = files + ["/w", "/w/a", "/w/a/deep", "/w/b", "/w/missing/x"]

fn disk() -> FakeDisk {
  var fake = FakeDisk.new()
  for file in files { fake.files[file] = [] }
  fake
}

with Fs, Disk, FileInfo, FileControl = disk()

fn is_below(file: Str, trees: [Text]) -> Bool {
  trees.any(tree => tree == "/" or file == tree or file.starts_with("{tree}/"))
}

test "exactly the files that aren't excluded are allowed" {
  top = each("/", "/w/a")
  excluded: List<Text> = [paths[each(0..paths.size)], paths[each(0..paths.size)]]
  allowed = all_but(top, excluded)
  for file in files {
    expect is_below(file, allowed) == (is_below(file, [top]) and not is_below(file, excluded))
  }
}

test "in /dev a trial may write only devices, and shared memory if she says so" {
  for name in ["zero", "dri/card0", "shm/rows", "shm/run/params"] { Fs.files["/dev/{name}"] = [] }
  fence = Fence {
    scratch: "/w/scratch",
    hidden: [],
    protected: ["/dev/shm/run"],
    shared_memory: each(false, true),
    memory_limit: 1,
    command: [],
  }

  writable = fence.writable()
  for file in ["/w/scratch/x", "/dev/zero", "/dev/dri/card0", "/dev/pts/7"] {
    expect is_below(file, writable)
  }

  for file in ["/w/a/x", "/dev/new", "/dev/mqueue/new", "/dev/shm/run/params"] {
    expect not is_below(file, writable)
  }

  expect is_below("/dev/shm/rows", writable) == fence.shared_memory
}

test "an old kernel is refused" {
  Confinement.landlock_version.answer_next(each(0, 2))
  expect check_kernel() fails error.Error { .. }
}
