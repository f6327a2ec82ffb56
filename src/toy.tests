import system { FakeDisk }

with Fs, Disk, FileInfo, FileControl = FakeDisk.new()

test "a good save loads as it was" {
  var galaxies = Galaxies.new()
  galaxies.advance()
  galaxies.save(1s, none)
  expect Galaxies.load() == galaxies
}

test "garbage doesn't load, even over a good save" {
  Galaxies.new().save(1s, none)
  Galaxies.new().save(1s, each(Damage.all))
  expect Galaxies.load() fails error.Error { .. }
}
