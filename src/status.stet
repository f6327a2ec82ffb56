// Describes each simulation, and the evidence behind its interval.
import io
import ./config { Config, Simulation }
import ./coordinator
import ./record { Record }
import ./report { span, timestamp }
import ./store { Store }

pub fn describe_all(setup: Config) -> Text {
  is_supervised = coordinator.is_running(setup)
  setup.simulations.map(simulation => describe(simulation, is_supervised)).join("\n")
}

fn describe(simulation: Simulation, is_supervised: Bool) -> Text {
  known = record.load(simulation.store)
  (history, policy) = (known.history, simulation.policy)
  cost = if history.save_costs.is_empty() {
    "not measured yet"
  } else {
    "{span(history.save_cost())}"
  }

  summary = """
    {simulation.name}: {state(known, is_supervised)}
      newest proven  {newest(simulation)}
      cost of a save {cost}
      crashes        {known.crashes}, and one is expected every {span(history.mean_life(policy))}
      interval       {span(history.interval(policy))}
    """
  shelf = simulation.store
  ([summary] + shelf.numbers().filter_map(number => checkpoint_line(shelf, number))).join("\n")
}

fn state(known: Record, is_supervised: Bool) -> Text {
  match (known.phase, known.hold) {
    (:running, _) => if is_supervised { "running" } else { "went down with the coordinator" }
    (:stopping, _) if is_supervised => "stopping"
    (_, some(:finished)) => "finished"
    (_, some(:stopped)) => "on hold"
    (_, some(:blocked(reason))) => "on hold: {reason}"
    (_, none) => if is_supervised { "about to start" } else { "not running" }
  }
}

fn newest(simulation: Simulation) -> Text {
  folder = simulation.store.proven(simulation.store.newest() else return "none")
  time = time_of(folder) else return "none"
  "{folder}, from {time}"
}

// It's none if the coordinator has just removed that checkpoint.
fn checkpoint_line(shelf: Store, number: Size) -> Text? {
  if time_of(shelf.proven(number)) is some(time) { return "  checkpoint {number}, from {time}" }
  "  checkpoint {number}, from {try time_of(shelf.withdrawn(number))}, withdrawn"
}

fn time_of(checkpoint: Path) -> Text? { timestamp((try io.stat(checkpoint)).modified.moment()) }
