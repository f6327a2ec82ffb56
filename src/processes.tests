import system { FakeDisk }
import unix { FakeProcess, Process }
import ./fakes

fn machine() -> FakeDisk {
  var disk = FakeDisk.new()

  // A script runs mpirun, which catches SIGUSR1. So do its ranks, and a stranger.
  for (pid, parent, caught) in [(10, 9, 0), (11, 10, 0x200), (12, 11, 0x200), (20, 1, 0x200)] {
    disk.files["/proc/{pid}/status"] =
      fakes.status(parent, u64(caught), blocked: 1 << 63, kilobytes: pid)
  }

  disk
}

with Fs, Disk, FileInfo, FileControl = machine(),
  Process, ProcessControl = FakeProcess { live_pids: [10, 11, 12, 20] }

test "the signal goes to the outermost process that handles it" {
  expect signal_if_handled(10, :usr1)
  expect Process.sent_signals.map(sent => sent.pid) == [11]
}

// The signals that each kind of process was seen to catch.
table Kind              | caught: u64 {
  plain_script          | 0x1_0002
  script_with_exit_trap | 0x4381_7efb
  c_program             | 0x200
  go_program            | 0x7fc1_fefd
}

test "the simulation alone gets the signal, whatever scripts it's wrapped in" {
  scripts: List<Kind> = [:plain_script, :script_with_exit_trap]
  chain = [scripts[each(0..2)], scripts[each(0..2)], each(Kind.c_program, :go_program)]
  for index, kind in chain {
    (pid, parent) = (10 + index, if index == 0 { 1 } else { 9 + index })
    Fs.files["/proc/{pid}/status"] = fakes.status(parent, kind.caught)
  }

  expect signal_if_handled(10, :usr1)
  expect Process.sent_signals.map(sent => sent.pid) == [12]
}

test "a script with an EXIT trap gets the signal if nothing below it would take it" {
  Fs.files["/proc/20/status"] = fakes.status(parent: 1, caught: Kind.script_with_exit_trap.caught)
  expect signal_if_handled(20, :usr1)
}

test "a signal that would kill isn't sent" {
  expect not signal_if_handled(10, :usr2) and Process.sent_signals.is_empty()
}

test "a signal that's blocked counts as handled" { expect signal_if_handled(10, :rt30) }

test "blocking every signal only counts if a thread is waiting for one" {
  Fs.files["/proc/20/status"] = fakes.status(parent: 1, blocked: 0xffff_fffe_7ffb_feff)
  Fs.files["/proc/20/task/20/wchan"] = "kernel_clone".bytes
  expect not signal_if_handled(20, :usr1)
  Fs.files["/proc/20/task/21/wchan"] = "do_sigtimedwait".bytes
  expect signal_if_handled(20, :usr1)
}

test "memory is added up over the descendants" { expect memory_in_use(10) == 33 * 1024 }

// Process 30 tracks the child, 31, and adopts its orphans. It's itself a child of the coordinator.
test "each of a child's processes is counted once, whichever parents have exited" {
  parents = [2, 30, each(30..32), each(30..33), each(30..34)]
  for index, parent in parents {
    Fs.files["/proc/{30 + index}/status"] = fakes.status(parent, kilobytes: 1 << index)
  }

  expect memory_in_use(31) == (2 + 4 + 8 + 16) * 1024
}

test "an absurd figure for memory doesn't overflow" {
  Fs.files["/proc/20/status"] = fakes.status(parent: 1, kilobytes: Int.max_value())
  expect memory_in_use(20) > Int.max_value()
}

test "a process that was missed while its parent exited isn't taken for a stranger" {
  var family = Family(10)
  for (parent, is_found) in [(13, false), (9, true), (9, true), (9, true)] {
    Fs.files["/proc/14/status"] = fakes.status(parent, is_suspended: true)
    expect family.has_suspended_process() == is_found
  }
}
