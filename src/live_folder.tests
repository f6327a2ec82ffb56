import error
import file_details
import system
import tasks
import ./checkpoints { vet }
import ./coordinator { note }
import ./fakes { merger }
import ./runs { next_start, save }

with coordinator

fn crash_after_saving(contents: Str) {
  note(:starting(none))
  _ = save(contents)
  note(:ended(:crashed, inventory.take_stock(merger())))
}

test "it resumes from the newest checkpoint that passed" {
  expect next_start() == "sim: nothing"
  for contents in ["1", "22"] { expect vet(merger(keep: 1), save(contents), []) == :proven }
  garbage = save("garbage")
  expect tasks.cancel_when(() => vet(merger(), garbage, []), fakes.confine) == :failed
  crash_after_saving("torn")
  expect next_start() == "sim --restart: 22"
  expect io.list_names(merger().store.folder)
    == ["inventory.json", "no-stop", "own-folders.json", "proven", "record.json", "rejected"]
}

test "with nothing proven it starts over, and keeps what the crash left" {
  crash_after_saving("torn")
  expect next_start() == "sim: nothing"
  expect io.read_text("/work/store/merger/unproven/1/restart/0") == "torn"
}

test "keeping what a crash left doesn't fill the disk" {
  for rank in 1..20 {
    Fs.files["/work/run/restart/{rank}"] = List.filled(4096, u8(1))
  }

  crash_after_saving("torn")
  Fs.free_bytes = 50_000
  _ = next_start() catch _ { "" }
  expect Fs.free_bytes > 40_000 and io.list_names("/work/run/restart").size == 20
}

test "a checkpoint of the user's own is tried and adopted" {
  if each(true, false) { crash_after_saving("torn") }
  _ = save("three weeks")
  expect next_start() == "sim --restart: three weeks" and merger().store.newest() == 1
}

test "a checkpoint of the user's own that fails is left alone" {
  _ = save("garbage")
  expect tasks.cancel_when(next_start, fakes.confine) fails Unusable { .. }
  expect io.read_text("/work/run/restart/0") == "garbage"
}

test "what's found after the coordinator crashed is kept, but not trusted" {
  expect vet(merger(), save("1"), []) == :proven
  note(:starting(none))
  _ = save("torn, or run by hand")
  expect next_start() == "sim --restart: 1"
  expect io.read_text("/work/store/merger/unproven/1/restart/0") == "torn, or run by hand"
}

test "a power cut during a restore never gets a partial copy trusted" {
  expect vet(merger(), save("the proven one"), []) == :proven
  crash_after_saving("torn")
  changes = each(0..=50)
  Disk.power_loss_after = changes
  _ = next_start() catch _ { "" }
  if changes == 50 { expect Disk.power_loss_after > 0 }  // So no change was left out.
  Disk.restart(each(0..6))
  expect next_start() == "sim --restart: the proven one" and merger().store.newest() == 1
}

test "a power cut just after a restore doesn't make the copy look like the user's" {
  expect vet(merger(), save("the proven one"), []) == :proven
  crash_after_saving("torn")
  _ = next_start()
  io.sync("/work/run/restart")  // A file's name can reach the disk before its contents do.
  Disk.restart(each(0..10))
  expect next_start() == "sim --restart: the proven one" and merger().store.newest() == 1
}

test "a backup that she puts in after a restore has failed is tried and adopted" {
  expect vet(merger(), save("1"), []) == :proven
  crash_after_saving("torn")
  io.remove_tree("{merger().store.proven(1)}/restart")
  expect next_start() fails error.Error { .. }
  io.remove(merger().store.proven(1))
  _ = save("from her backup")
  expect next_start() == "sim --restart: from her backup"
}

test "a restore that fails halfway leaves nothing that has to be kept" {
  expect vet(merger(), save("the proven one"), []) == :proven
  crash_after_saving("torn")
  Disk.copy_range.answer_next(:failed(:full))
  expect next_start() fails io.Error { reason: :full, .. }
  expect next_start() == "sim --restart: the proven one"
  expect not io.exists("/work/store/merger/unproven")
}

test "what she puts in after a power cut during a restore isn't lost" {
  expect vet(merger(), save("the proven one"), []) == :proven
  crash_after_saving("torn")
  Disk.power_loss_after = each(0..=50)
  _ = next_start() catch _ { "" }
  Disk.restart(0)
  _ = save("a week by hand")
  _ = next_start()
  expect Fs.files.any((_, contents) => contents == "a week by hand")
}

test "her checkpoint isn't started over on, though a link to another disk hides it" {
  io.make_folders("/big/out/restart")
  io.save("/big/out/restart/0", "three weeks")
  file_details.make_symlink("/big/out", "/work/run/out")
  var simulation = merger()
  simulation.checkpoint.patterns = ["out/restart"]
  expect prepare_start(simulation, []) fails Unusable { .. }
}

test "wherever a link leads, files that the simulation would find aren't overlooked" {
  (link, below) = each(("out", "/deep/restart"), ("out/deep", "/restart"), ("out/deep/restart", ""))
  up = "../".repeat(link.count("/"))
  (target, real) = each(
    (Text("/big"), Text("/big")),
    ("{up}../big", "/work/big"),
    ("{up}kept/on/this/disk", "/work/run/kept/on/this/disk"),
  )

  io.make_folders(system.any_path("/work/run/{listing.parent_of(link)}"))
  io.make_folders(system.any_path("{real}{below}"))
  io.save(system.any_path("{real}{below}/0"), "three weeks")
  file_details.make_symlink(system.any_path(target), system.any_path("/work/run/{link}"))
  var simulation = merger()
  simulation.checkpoint.patterns = [each("out/deep/restart", "o*/*/re*", "*/deep/restart/0")]
  expect prepare_start(simulation, []) fails Unusable { .. }
  expect io.read_text("/work/run/out/deep/restart/0") == "three weeks"
}
