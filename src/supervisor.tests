import exec { Script }
import ./coordinator { note }
import ./fakes { merger }
import ./supervised {
  crashes, is_held_for_crashing, minutes_of_saves, pretend, prove_old_checkpoints, resumes,
  save_stars, starts, supervise,
}

with coordinator

test "a start waits for a rewind that's under way" {
  turn = merger().store.take_turn(0s)
  pretend()
  _ = supervise(10s, () => {})
  expect starts() == 0
  _ = take turn
  with Shutdown = shutdown.Flag {} {
    _ = supervise(10s, () => {})
  }

  expect starts() == 1
}

// The checkpoint fits on the disk, but a trial's copy of the folder doesn't.
fn leave_no_room_for_trials() {
  io.save("/work/run/tables", List.filled(200_000, u8(1)))
  Fs.free_bytes = 100_000
}

fn has_kept_the_last_save() -> Bool {
  Fs.files.get("/work/store/merger/unproven/1/restart/0") is some(kept) and kept == "stars"
}

test "a stop's last save isn't thrown away because there was no room to try it" {
  prove_old_checkpoints(1)
  leave_no_room_for_trials()
  _ = tasks.all(
    () => minutes_of_saves(4s, 24h, 5m),
    () => if tasks.sleep(30s) is :woke { note(:held(:stopped)) },
  )

  _ = live_folder.prepare_start(merger(), [])
  expect io.read_text("/work/run/restart/0") == "weeks old" and has_kept_the_last_save()
}

type Fate = no_room | broken_trial | slow_save | slow_trial | passes | fails_its_trial

// Each run crashes in its 15th minute, and is resumed.
test "a resume only throws away the last save if a trial has judged it" {
  prove_old_checkpoints(1)
  fate = each(Fate.all)
  if fate is :no_room { leave_no_room_for_trials() }
  script = Script {
    steps: if fate is :broken_trial {
      []
    } else {
      [:sleep(if fate is :slow_trial { 1h } else { 1s })]
    },
    code: if fate is :fails_its_trial | :broken_trial { 1 } else { 0 },
  }

  _ = minutes_of_saves(if fate is :slow_save { 11m } else { 4s }, 14m + 40s, 15m, script)
  expect starts() == 2
  expect has_kept_the_last_save() == (fate is not :passes | :fails_its_trial)
}

// The first save would come after a minute.
test "a run that always crashes is rewound twice and then held, if there's a way back" {
  (rewind_after, count, expected) = each(
    (0, 4, "4 4 4 4 4 4 4"),
    (1, 4, "4 3 2"),
    (2, 4, "4 4 3 3 2 2"),
    (2, 3, "3 3 2 2 1 1"),
    (2, 2, "2 2 1 1 1 1 1"),
  )

  prove_old_checkpoints(count)
  pretend(life: 1s)
  _ = supervise(2m, () => {}, Simulation {
    ..merger(),
    rewind_after: record.RowLength.of(rewind_after),
  })

  expect resumes() == expected and is_held_for_crashing() == (starts() < 7)
}

// Its trial may end after the crash.
test "a run that proves a newer checkpoint before it crashes isn't rewound" {
  prove_old_checkpoints(2)
  pretend(life: 70s, trial_script: Script { steps: [:sleep(each(1s, 20s))] })
  _ = supervise(3m + 10s, () => save_stars(), Simulation { ..merger(), rewind_after: 1 })
  expect resumes() == "2 3 4" and merger().store.withdrawn_numbers().is_empty()
}

test "the row and the count of rewinds outlast the coordinator" {
  prove_old_checkpoints(4)
  pretend(life: 1s)
  for _ in 0..8 {
    with Shutdown = shutdown.Flag {} {
      _ = supervise(2s, () => {}, Simulation { ..merger(), rewind_after: 2 })
    }
  }

  expect resumes() == "4 4 3 3 2 2" and is_held_for_crashing()
}

test "a run that went down with the coordinator doesn't fill a row" {
  prove_old_checkpoints(2)
  note(:starting(2))
  pretend()
  _ = supervise(5s, () => {}, Simulation { ..merger(), rewind_after: 1 })
  expect resumes() == "2" and crashes() == 1
}
