import ./fleet { Ship }
import ./landings

test "a beginner who pumps whenever the lamp is green docks the first ships by the textbook" {
  set_time_limit(120s)

  // There are twenty frames a second, and she reacts a quarter of a second late.
  var run = Docking(Ship(each(1..=6))), was_green = List.filled(5, false)
  for frame in 0..1200 {
    if run.touch is not none { break }
    was_green.push(Advice(run, landings.forecast(run).verdict).is_green())
    run.advance(0.05, was_green[frame])
  }

  expect run.touch is not none and run.ship.survey_at(run.offset()).verdict == :textbook
}
