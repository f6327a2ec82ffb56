import io
import tasks
import ./config { Simulation }
import ./coordinator { note }
import ./fakes { merger }
import ./supervised { costs, hangs, live, pretend, supervise_watched, watched }

with coordinator

// The saves keep close to the shortest interval, which is a minute.
// So those that go unanswered run out of time at 70s, 140s and so on.
test "a hang takes back just the saves that ran out of time since the last sign of life" {
  set_time_limit(120s)
  pretend()
  for cost in [1, 2, 3, 4, 5] { note(:saved(:measured(cost))) }
  var simulation = Simulation { ..watched(each(75s, 8m)), save_timeout: 10s }
  simulation.policy.assumed_life = 1
  (last_sign, expected) =
    each((0s, "[1, 2, 3, 4, 5]"), (69s, "[1, 2, 3, 4, 5]"), (71s, "[2, 3, 4, 5, 10000]"))

  _ = tasks.all(
    () => supervise_watched(10m, () => {}, simulation),
    () => {
      _ = tasks.sleep(last_sign)
      io.save(live(each("log", "restart")), "the last")
      while hangs() == 0 and tasks.sleep(1s) is :woke {}
      expect "{costs()}" == expected
    },
  )
}

test "a run that deadlocks at every save never has its saves spread out" {
  pretend()
  var simulation = watched(4m)
  simulation.policy.shortest_interval = 1s.ms()
  note(:saved(:measured(4s.ms())))
  _ = tasks.all(
    () => supervise_watched(1h, () => {}, simulation),
    () => {
      var interval = record.load(merger().store).history.interval(simulation.policy)
      for count in 1..=3 {
        while hangs() < count and tasks.sleep(1s) is :woke {}
        history = record.load(merger().store).history
        expect costs() == [4000] and history.crashes_since_save == count
        expect history.interval(simulation.policy) < interval
        interval = history.interval(simulation.policy)
      }
    },
  )
}
