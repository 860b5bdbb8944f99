import ./fleet { Ship, ShipNumber }
import ./landings

test "a beginner who pumps whenever the lamp is green docks the first ships by the textbook" {
  set_time_limit(120s)

  // There are twenty frames a second, and she reacts a quarter of a second late.
  var run = Docking(Ship(each(1..=6))), was_green = List.filled(5, false)
  for frame in 0..1200 {
    if run.touch is not none { break }
    was_green.push(Advice(run, landings.forecast(run).verdict).is_green())
    run.advance(0.05, was_green[frame])
  }

  expect run.touch is not none and run.ship.survey_at(run.offset()).verdict == :textbook
}

const patience_seconds = 90

// A player who pumps just while the lamp is green, and holds to the end once it promises a textbook
// landing. There's no verdict if she's left afloat.
fn follow(start: Docking, frame_rate: Int, frames_late: Int) -> Verdict? {
  var run = copy start, is_promised = false, holds = List.filled(frames_late, false)
  for frame in 0..patience_seconds * frame_rate {
    if run.touch is not none { break }
    advice = Advice(run, landings.forecast(run).verdict)
    is_promised = is_promised or advice == :lands(:textbook)
    holds.push(is_promised or advice.is_green())
    run.advance(1.0 / F64(frame_rate), holds[frame])
  }

  if run.touch is none { return none }
  while not run.is_dry() { run.advance(0.1, true) }
  run.outcome()?.verdict
}

test "following the lamp spares ships 12 and 197, and ship 11 a quarter of a second late" {
  set_time_limit(120s)
  (number, frames_late) = each((ShipNumber(12), 0), (ShipNumber(197), 0), (ShipNumber(11), 5))
  expect follow(Docking(Ship(number)), 20, frames_late) != :fitting_crushed
}
