import glue
import sim
import tasks
import ./config { Simulation, Trial }
import ./fence
import ./history { Policy }
import ./holes { Extent, Holes }
import ./listing { Selection }
import ./store { Store }

// The fake disk doesn't know where its holes are, so this says that every file has these extents.
pub data FakeHoles { extents: List<Extent> = [Extent { start: 0, end: 1 << 40 }] }

pub FakeHoles is Holes {
  fn next_data(self, _path: [u8], from: Size) -> Extent? fails glue.LibraryError {
    if sim.should_fail("holes") { fail glue.LibraryError { message: "input/output error" } }
    extent = try @extents.first_where(extent => extent.end > from)
    Extent { start: max(extent.start, from), end: extent.end }
  }
}

// Plays the part of `confine` until it's canceled, so that each of merger's trials gets as far as
// its command within half a second.
pub fn confine() {
  while tasks.sleep(500ms) is :woke {
    fence.mark_as_tried("/work/store/merger/scratch") catch _ {}  // It fails if there's no trial.
  }
}

// It runs in /work/run, and saves the folder "restart".
pub fn merger() -> Simulation {
  Simulation {
    name: "merger",
    folder: "/work/run",
    start: ["sim"],
    restart: ["sim", "--restart"],
    signal: :usr1,
    checkpoint: Selection { patterns: ["restart"] },
    quiet_time: 5s,
    save_timeout: 10m,
    hang_time: none,
    policy: Policy { assumed_life: 24h.ms(), shortest_interval: 1m.ms() },
    keep: 2,
    rewind_after: none,
    trial: Trial {
      command: none,
      skip: Selection { patterns: ["snapshots/*"] },
      run_time: 10s,
      time_limit: 2m,
      memory_limit: 1 << 30,
      shared_memory: false,
    },
    store: Store { folder: "/work/store/merger" },
  }
}
