import glue
import sim
import tasks
import ./config { Simulation, Trial }
import ./fence
import ./history { Policy }
import ./holes { Extent, Holes }
import ./listing { Selection }
import ./store { Keep, Store }

// The fake disk doesn't know where its holes are, so this says that every file has these extents.
pub data FakeHoles { extents: List<Extent> = [Extent { start: 0, end: 1 << 40 }] }

pub FakeHoles is Holes {
  fn next_data(self, _path: [u8], from: Size) -> Extent? fails glue.LibraryError {
    if sim.should_fail("holes") { fail glue.LibraryError { message: "input/output error" } }
    extent = try @extents.first_where(extent => extent.end > from)
    Extent { start: max(extent.start, from), end: extent.end }
  }
}

// Plays the part of `confine` until it's canceled, so that each of merger's trials gets as far as
// its command within half a second.
pub fn confine() {
  while tasks.sleep(500ms) is :woke {
    fence.mark_as_tried("/work/store/merger/scratch") catch _ {}  // It fails if there's no trial.
  }
}

// A process's status file in /proc. Each mask has a bit for each signal.
pub fn status(
  parent: Int,
  caught: u64 = 0,
  blocked: u64 = 0,
  kilobytes: Int? = none,
  is_suspended: Bool = false,
) -> List<u8> {
  state = if is_suspended { "State:\tT (stopped)\n" } else { "" }
  memory = if kilobytes is some(size) { "RssAnon:\t   {size} kB\n" } else { Text("") }
  masks = "SigBlk:\t{blocked.hex(16)}\nSigCgt:\t{caught.hex(16)}\n"
  "{state}PPid:\t{parent}\n{memory}{masks}".into_bytes()
}

// It runs in /work/run, saves the folder "restart" and is tried by a command.
pub fn merger(keep: Keep = 2) -> Simulation {
  Simulation {
    name: "merger",
    folder: "/work/run",
    start: ["sim"],
    restart: ["sim", "--restart"],
    signal: :usr1,
    checkpoint: Selection { patterns: ["restart"] },
    quiet_time: 5s,
    save_timeout: 10m,
    hang_time: none,
    policy: Policy { assumed_life: 1h.ms(), shortest_interval: 1m.ms() },
    keep,
    rewind_after: none,
    trial: Trial {
      command: ["check"],
      skip: Selection { patterns: ["snapshots/*"] },
      run_time: 10s,
      time_limit: 2m,
      memory_limit: 1 << 30,
      shared_memory: false,
    },
    store: Store { folder: "/work/store/merger" },
  }
}
