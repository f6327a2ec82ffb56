import system { FakeDisk }

const files: List<Text> = ["/w/a/x", "/w/a/y", "/w/a/deep/z", "/w/ab", "/w/b/x"]
const paths: List<Text> = files + ["/w", "/w/a", "/w/a/deep", "/w/b", "/w/missing/x"]

fn disk() -> FakeDisk {
  var fake = FakeDisk.new()
  for file in files { fake.files[file] = [] }
  fake
}

with Fs, Disk, FileInfo, FileControl = disk()

fn is_below(file: Str, trees: [Text]) -> Bool {
  trees.any(tree => tree == "/" or file == tree or file.starts_with("{tree}/"))
}

test "exactly the files that aren't excluded are allowed" {
  top = each("/", "/w/a")
  excluded: List<Text> = [paths[each(0..paths.size)], paths[each(0..paths.size)]]
  allowed = all_but(top, excluded)
  for file in files {
    expect is_below(file, allowed) == (is_below(file, [top]) and not is_below(file, excluded))
  }
}

test "an old kernel is refused" {
  Confinement.landlock_version.answer_next(each(0, 2))
  expect check_kernel() fails error.Error { .. }
}
