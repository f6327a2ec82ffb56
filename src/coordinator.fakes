// The fake machine that tests get by saying `with coordinator`. It has merger's folder.
import exec { Exec, FakeExec, FakeStreams, Scripts }
import net
import system { FakeDisk, FakeLog }
import unix { FakeMachine, FakeProcess, Machine, Process, ProcessControl }
import ./fakes { FakeHoles, merger }
import ./holes { Holes }
import ./record
import ./shutdown { Shutdown }

pub fn disk() -> FakeDisk {
  var fake = FakeDisk.new()
  fake.files["/work/run/params"] = []
  fake.files["/proc/version"] = []
  fake
}

with Fs, Disk, FileInfo, FileControl = replaceable(disk()),
  Holes = FakeHoles {},
  Exec, Scripts = FakeExec.new(),
  Net = FakeStreams.new(),
  unix.Children = exec.FakeChildren.new(),
  Process, ProcessControl = FakeProcess.new(),
  Machine = FakeMachine.new(),
  Log = FakeLog.new(),
  Shutdown = shutdown.Flag {}

pub fn note(event: record.Event) { _ = record.note(merger().store, event) }
