import exec { Exec, FakeExec, FakeStreams, Script, Scripts }
import io
import net
import system { FakeDisk, FakeLog }
import unix { FakeMachine, FakeProcess, Machine, Process, ProcessControl }
import ./checkpoints
import ./fakes { FakeHoles }
import ./holes { Holes }

fn disk() -> FakeDisk {
  var fake = FakeDisk.new()
  fake.files["/work/run/params"] = []
  fake.files["/proc/version"] = []
  fake
}

with Fs, Disk, FileInfo, FileControl = disk(),
  Holes = FakeHoles {},
  Exec, Scripts = FakeExec.new(),
  Net = FakeStreams.new(),
  unix.Children = exec.FakeChildren.new(),
  Process, ProcessControl = FakeProcess.new(),
  Machine = FakeMachine.new(),
  Log = FakeLog.new()

fn merger() -> Simulation {
  var simulation = fakes.merger()
  simulation.trial.command = ["check"]
  simulation.keep = 4
  simulation
}

fn note(event: record.Event) { _ = record.note(merger().store, event) }

fn save(contents: Str) { io.save("/work/run/restart", contents) }

// Each one holds the number that it's expected to get.
fn prove_checkpoints(numbers: [Int]) {
  Exec.register("/proc/self/exe", Script {})
  for number in numbers {
    save("{number}")
    files = merger().checkpoint.list(io.Folder.open_to_read("/work/run"))
    expect checkpoints.vet(merger(), files, []) == :proven and merger().store.newest() == number
  }
}

// The checkpoint that a restart would find.
fn next_start() -> Text {
  expect checkpoints.prepare_start(merger(), []) == merger().restart
  io.read_text("/work/run/restart")
}

test "the next start is from the chosen one, which may be the newest or a withdrawn one" {
  prove_checkpoints([1, 2, 3])
  for choice in [each(1..=3), each(1..=3)] {
    by_hand(merger(), choice)
    io.remove("/work/run/restart")
    expect next_start() == "{choice}" and merger().store.numbers() == [3, 2, 1]
  }
}

test "withdrawn checkpoints don't count toward `keep`, and aren't removed" {
  prove_checkpoints([1, 2, 3, 4])
  by_hand(merger(), 2)
  prove_checkpoints([5, 6, 7])
  expect merger().store.proven_numbers() == [2, 5, 6, 7]
  expect merger().store.withdrawn_numbers() == [3, 4]
}

test "a number isn't used twice, whether she removes withdrawn/ or the record" {
  prove_checkpoints([1, 2, 3])
  by_hand(merger(), 2)
  io.remove_tree("/work/store/merger/{each("withdrawn", "record.json")}")
  if each(false, true) { by_hand(merger(), 1) }
  prove_checkpoints([4])
}

test "withdrawn checkpoints aren't another folder's, even if none is proven" {
  prove_checkpoints([1, 2])
  by_hand(merger(), 1)
  io.remove_tree(merger().store.proven(1))
  io.make_folders("/work/run2")
  expect by_hand(Simulation { ..merger(), folder: "/work/run2" }, 2) fails error.Error { .. }
  expect merger().store.newest() is none
}
