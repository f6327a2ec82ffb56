import exec { FakeExec, FakeStreams, Script, Scripts }
import file_details
import net
import sim
import system { FakeDisk }
import unix

with Fs, Disk, FileInfo, FileControl = FakeDisk.new(),
  Exec, Scripts = FakeExec.new(),
  Net = FakeStreams.new(),
  unix.Children = exec.FakeChildren.new()

// Watches a simulation that does what `write` does, and dies after `life`.
fn watch(life: Duration, write: concurrent fn() fails io.Error) -> Saved {
  sim.set_max_delay(0ms)
  io.save("old.chk", "from an earlier save")
  (folder, checkpoint) = (io.Folder.open_to_read("."), Selection { patterns: ["*.chk"] })
  Exec.register("sim", Script { steps: [:sleep(life)] })
  child = processes.start(exec.any_program("sim", []), exec.Start {})
  others = OtherFiles(folder, checkpoint)
  (before, began) = (checkpoint.list(folder), Clock.monotonic())
  asked = Request { child: child.id(), folder, checkpoint, before, began, quiet_time: 5s }
  tasks.all(() => asked.wait(10m, others, _ => false), write).0
}

fn pause(time: Duration) { _ = tasks.sleep(time) }

test "it waits for a slow start and for every file, and leaves the quiet time out of the cost" {
  saved = watch(1h, () => {
    pause(60s)
    for rank in 0..4 {
      pause(4s)
      io.save("./{rank}.chk", "stars")
    }
  })

  expect saved.files.entries.size == 5 and 76s <= saved.cost <= 77s
}

test "a file that's held open isn't finished, however long it's quiet" {
  saved = watch(1h, () => {
    file = io.open_to_write("new.chk")
    file.add("half")
    pause(100s)
    file.add(" and half")
    file.close()
  })

  expect saved.files.entries[0].kind is :file(details) and details.size == 13
  expect 100s <= saved.cost <= 101s
}

test "an old checkpoint isn't taken for a new one" {
  expect watch(1h, () => io.save("energy.log", "1")) fails NotSaved.wrote_nothing
}

test "a save isn't finished by its writer's death" {
  expect watch(3s, () => io.save("0.chk", "the first of many")) fails NotSaved.ended
}

test "another file holds a save only while it's open, and that's part of the cost" {
  began = Clock.monotonic()
  saved = watch(1h, () => {
    io.save("new.chk", "stars")
    _file = io.open_to_write("ranks")
    pause(100s)
  })

  expect 100s <= Clock.monotonic() - began <= 102s and 94s <= saved.cost <= 95s
}

test "a save isn't finished because its writer's death has closed a file" {
  expect watch(100s, () => {
    io.save("new.chk", "stars")
    _file = io.open_to_write("ranks.tmp")
    pause(99s + 500ms)
  }) fails NotSaved.ended
}

test "a folder that can't be read doesn't stop a save" {
  Fs.files["lost+found/1"] = []
  file_details.chmod("lost+found", each(0, 0o400))
  expect watch(1h, () => io.save("new.chk", "stars")).files.entries.size == 2
}

test "a file that's never closed is named" {
  expect watch(1h, () => {
    _file = io.open_to_write("new.chk")
    pause(20m)
  }) fails NotSaved.still_open("new.chk")
}
