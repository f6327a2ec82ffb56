import file_details
import sim
import system { FakeDisk }
import ./fakes { FakeHoles }
import ./holes { Holes }

with Fs, Disk, FileInfo, FileControl = FakeDisk.new(), Holes = FakeHoles {}

const store = Store { folder: "store" }
const checkpoint = Selection { patterns: ["restart"] }

fn live() -> io.Folder { io.Folder.open_or_create("run") }

// The simulation saves two files, which only make sense together.
fn save(version: Int) {
  io.make_folders("run/restart/ranks")
  io.save("run/restart/header", "{version}")
  io.save("run/restart/ranks/0", "{version}")
}

fn set_aside() { store.set_aside(live(), checkpoint, checkpoint.list(live())) }

fn prove_version(version: Int, keep: Keep = 1) {
  save(version)
  set_aside()
  _ = store.promote(keep, 0)
}

// The version in a folder, which has to be whole.
fn version_in(folder: Path) -> Text {
  version = io.read_text("{folder}/restart/header")
  expect io.read_text("{folder}/restart/ranks/0") == version
  version
}

fn proven_versions() -> Text {
  store.proven_numbers().map(number => version_in(store.proven(number))).join(" ")
}

test "nothing that's spare is in proven/ or withdrawn/, or has one inside" {
  prove_version(1)
  path = store.path(each(Spare.all))
  expect not io.is_within(path, "store/proven") and not io.is_within(store.proven(1), path)
  expect io.is_within(path, "store") and io.is_within(store.proven(1), "store/proven")
  expect not io.is_within(store.unproven(1), "store/proven")
  expect not io.is_within(path, "store/withdrawn") and not io.is_within(store.withdrawn(1), path)
}

test "a saved file that's missing is none, and one that's damaged is named" {
  expect store.load<Int>(:inventory) is none
  Fs.files["store/inventory.json"] = "nonsense".bytes
  complaint = "{store.load<Int>(:inventory) else 0}" catch e { "{e}" }
  expect complaint.contains("inventory.json") and complaint.contains("is damaged")
}

test "the newest are kept" {
  for version in 1..=4 { prove_version(version, keep: 2) }
  expect proven_versions() == "3 4" and store.newest() == 4
  prove_version(5, keep: 1)
  expect proven_versions() == "5"
}

test "a rejected checkpoint leaves the proven one alone" {
  prove_version(1)
  for version in [2, 3] {
    save(version)
    set_aside()
    store.reject()
  }

  expect proven_versions() == "1" and version_in("store/rejected/checkpoint") == "3"
}

test "a checkpoint that changes as it's copied is refused" {
  save(1)
  files = checkpoint.list(live())
  save(22)
  expect store.set_aside(live(), checkpoint, files) fails StillWriting {}
}

test "a checkpoint that links to other files is refused" {
  save(1)
  file_details.make_symlink("../params", "run/restart/params")
  expect set_aside() fails error.Error { .. }
}

test "a restore removes newer checkpoint files, and leaves the rest of the run" {
  prove_version(1)
  save(2)
  io.save("run/restart/ranks/1", "2")
  io.save("run/energy.log", "kept")
  store.restore(1, live(), checkpoint)
  expect version_in("run") == "1" and io.list_names("run/restart/ranks") == ["0"]
  expect io.read_text("run/energy.log") == "kept"
}

test "unproven files are kept when there's nothing better" {
  for version in [1, 2] {
    save(version)
    place = store.move_out_unproven(live(), checkpoint.list(live()), checkpoint)
      else panic("there were files")
    expect version_in(place) == "{version}" and not checkpoint.list(live()).has_files()
  }

  expect version_in("store/unproven/1") == "1"
  expect store.move_out_unproven(live(), checkpoint.list(live()), checkpoint) is none
}

const most_changes = 60

// Replaces version 1 with version 2, and returns whether that was reported to have worked.
fn try_to_replace(arrange_fault: fn()) -> Bool {
  prove_version(1)
  save(2)
  arrange_fault()
  {
    set_aside()
    _ = store.promote(1, 0)
  } catch _ {
    return false
  }

  true
}

fn expect_recovery(was_replaced: Bool) {
  expect proven_versions() is "1" | "1 2" | "2"
  store.tidy()
  store.restore(store.newest() else panic("there's a proven one"), live(), checkpoint)
  expect version_in("run") == "2" or (version_in("run") == "1" and not was_replaced)
  prove_version(3)
  expect proven_versions() == "3"
}

test "a whole proven checkpoint survives a power cut at any change" {
  changes = each(0..=most_changes)
  was_replaced = try_to_replace(() => Disk.power_loss_after = changes)
  if changes == most_changes { expect Disk.power_loss_after > 0 }  // So none was left out.
  Disk.restart(each(0..10))
  expect_recovery(was_replaced)
}

test "a whole proven checkpoint survives a disk error at any change, and then a power cut" {
  changes = each(0..=most_changes)
  was_replaced = try_to_replace(() => Disk.failing_changes = [changes])
  Disk.failing_changes = []
  Disk.restart(each(0..4))
  expect_recovery(was_replaced)
}

test "a whole proven checkpoint survives crashes that are each followed by another try" {
  prove_version(1)
  save(2)
  simulate(() => sim.with_crashes(() => {
    {
      set_aside()
      _ = store.promote(1, 0)
    } catch _ {}
  }))

  Disk.restart(Sim.below(9))
  expect proven_versions().words().list().last() is some("1" | "2")
}

fn withdrawn_versions() -> Text {
  store.withdrawn_numbers().map(number => version_in(store.withdrawn(number))).join(" ")
}

test "a rewind withdraws those above the chosen one, and another undoes it" {
  for version in 1..=4 { prove_version(version, keep: 4) }
  store.rewind(4)
  expect proven_versions() == "1 2 3 4" and withdrawn_versions() == ""
  store.rewind(2)
  expect proven_versions() == "1 2" and withdrawn_versions() == "3 4"
  store.rewind(4)
  expect proven_versions() == "1 2 4" and withdrawn_versions() == "3"
  store.rewind(3)
  expect proven_versions() == "1 2 3" and withdrawn_versions() == "4"
}
