import exec { Exec, Script }
import tasks
import unix { Process }
import ./config { Words }
import ./coordinator
import ./fakes { merger }
import ./runs { save }

with coordinator

fn trying_by(command: Words?) -> Simulation {
  var simulation = merger()
  simulation.trial.command = command
  simulation
}

test "a trial that never gets as far as her command gives no verdict, however it ends" {
  files = save("good")
  command: Words? = if each(true, false) { ["check"] } else { none }
  steps: List<exec.ScriptStep> = [:sleep(each(0s, 30s, 24h))]
  Exec.register("/proc/self/exe", Script { steps, code: each(1, 2, 101, 127) })
  expect vet(trying_by(command), files, []) == :untried
  expect not io.exists(merger().store.path(:rejected))
}

// The restart answers the signal as it should.
test "whichever of the coordinator's own calls fails, a good checkpoint isn't condemned" {
  files = save("good")
  Exec.register("/proc/self/exe", Script { steps: [:sleep(24h)], ignores_signals: true })
  Fs.files["/proc/{unix.first_child_pid}/status"] = fakes.status(parent: 1, caught: 0x200)
  var simulation = trying_by(none)
  (simulation.trial.run_time, simulation.quiet_time) = (1s, 20ms)
  calls = each(0..=600)
  Disk.failing_calls = [calls]
  (outcome, _) = tasks.race(
    () => vet(simulation, files, []),
    () => while tasks.sleep(50ms) is :woke {
      if Process.sent_signals.is_empty() { continue }

      // It names each save anew, so it's asked twice.
      saves = Process.sent_signals.size
      Fs.files["/work/store/merger/scratch/root/work/run/restart/{saves}"] = "again".bytes
    },
  )

  expect outcome is :proven | :untried

  // So none was left out.
  if calls == 600 {
    expect outcome == :proven and not Disk.failing_calls.is_empty()
  }
}
