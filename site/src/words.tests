import ./rules/fleet { Ship }
import ./rules/landings

test "a beginner who pumps whenever the lamp is green docks the first ships by the textbook" {
  set_time_limit(120s)

  // There are twenty frames a second, and she reacts a quarter of a second late.
  var run = Docking(Ship(each(1..=6))), was_green = List.filled(5, false)
  for frame in 0..1200 {
    if run.touch is not none { break }
    was_green.push(Advice(run, landings.forecast(run).verdict) is :calms | :lands(:textbook))
    run.advance(0.05, was_green[frame])
  }

  expect run.touch is not none and run.ship.survey_at(run.offset()).verdict == :textbook
}

fn verdict_words(ship: Ship, offset_mm: Int) -> List<Text> {
  outcome = ship.survey_at(offset_mm * millimeter)
  [headline(outcome), explanation(outcome, ship.berth)]
}

test "each verdict is explained by its own loads and contacts" {
  ship = Ship(1)
  for (offset_mm, title) in [
    (0, "A textbook docking"), (-500, "Safely down"), (-1300, "3 blocks crushed"),
  ] {
    share = (F64(ship.survey_at(offset_mm * millimeter).peak_load()) / 360.0).ceil().to_fixed(0)
    said = verdict_words(ship, offset_mm)
    expect said[0] == title
      and said[1].contains("The heaviest load is {share}% of a block's rating")
  }

  expect verdict_words(Ship(12), 900) == [
    "Crushed rudder, echo sounder and thruster",
    "Her fittings clear the blocks only within 0.73 m of the mark.",
  ]
}
