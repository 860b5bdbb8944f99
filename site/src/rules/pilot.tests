// A pilot who can see further ahead than the sight does, to show that the game can be won with the
// pump alone.
import ./docking { Docking }
import ./fleet { Ship, ShipNumber, fleet_size }
import ./landings
import ./survey { Verdict }
import ./units { millimeter }

// The pilot changes her mind only this often.
const reaction_seconds = 0.1

fn verdict_if_held(docking: Docking) -> Verdict {
  var trial = copy docking
  while trial.touch is none { trial.advance(reaction_seconds, true) }
  trial.ship.survey_at(trial.offset()).verdict
}

// She pumps through the fast part of each swing ahead, until the ship is just above the blocks.
// Then she waits for a moment when holding the pump will bring it down well.
fn dock(ship: Ship) -> Verdict {
  var docking = Docking(ship)
  low_enough = landings.landing_at(ship, 0).level + 1300 * millimeter
  for _ in 0..600 {
    if docking.level <= low_enough and verdict_if_held(docking) == :textbook { break }
    is_mid_swing = docking.slosh.shift.abs() < 0.8 * docking.slosh.swing(docking.depth())
    is_calming = docking.slosh.is_calmed_by_pump() and is_mid_swing
    docking.advance(reaction_seconds, is_calming and docking.level > low_enough)
  }

  verdict_if_held(docking)
}

test "a careful pilot makes a textbook docking of every ship" {
  set_time_limit(300s)
  numbers = List.filled_by(fleet_size, i => ShipNumber(i + 1))
  expect numbers.filter(number => dock(Ship(number)) != :textbook) == []
}

test "none of the first dozen ships is won by just holding the pump from the start" {
  expect verdict_if_held(Docking(Ship(each(1..=12)))) == :fitting_crushed
}
