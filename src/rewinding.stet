// Going back to an earlier checkpoint.
import error
import system
import ./config { Simulation }
import ./home
import ./record

// Fails unless the simulation has this checkpoint. It changes nothing.
pub fn check_choice(simulation: Simulation, choice: Int) -> Size {
  _ = home.check(simulation)
  numbers = simulation.store.numbers()
  numbers.first_where(number => number == choice) else {
    all = if numbers.is_empty() { "none" } else { numbers.map(number => "{number}").join(", ") }
    fail error.other(
      "{simulation.name} has no checkpoint {choice}. It has {system.unquoted_line(all)}"
    )
  }
}

pub fn by_hand(simulation: Simulation, choice: Int) {
  number = check_choice(simulation, choice)
  go_back(simulation, number)
}

fn go_back(simulation: Simulation, number: Size) {
  shelf = simulation.store
  _ = record.note(shelf, :rewinding(shelf.newest()))
  shelf.rewind(number)
}
