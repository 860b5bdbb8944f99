// The lamp's warning, which is in rules/lamp.stet, as it's put into words.
import random
import ./rules/docking { Docking, step_seconds }
import ./rules/fleet { Ship, ShipNumber }
import ./rules/lamp { Advice }
import ./rules/landings
import ./rules/samples { near_the_blocks }
import ./rules/survey { Survey }
import ./words

// Really leaves her alone for five seconds.
fn meets_a_block(start: Docking) -> Bool {
  var run = copy start
  for _ in 0..600 {
    run.advance(step_seconds, false)
    if run.touch is none { continue }
    if run.touch?.fitting is not none { return true }
    if Survey(run.ship.berth, run.pose()).crushed_fittings.size > 0 { return true }
    if run.flow == 0.0 { return false }
  }

  false
}

test "with the pump let go, the lamp warns just if a fitting would meet a block within 5 s" (
  number: ShipNumber,
  seed: u32,
) {
  set_time_limit(120s)
  var rng = random.new(seed)
  var run = near_the_blocks(Ship(number), edit rng), advice = Advice.stirs
  chart = landings.chart(run.ship)
  for _ in 0..8 {
    if run.touch is not none { return }
    is_flooding = rng.below(3) == 0
    advice =
      advice.next(run, chart, landings.forecast(run).verdict, false, is_flooding: is_flooding)
    said = words.lamp(advice, run, run.readings())
    if not meets_a_block(run) {
      expect not said.contains("swing into")
    } else if is_flooding or advice is not :lands(:textbook | :safe) {
      damage = if run.struck.is_empty() { "" } else { "She's already damaged. " }
      warning = if run.reserve > 0 { "Flood now, or she'll" } else { "She's about to" }
      expect said == "{damage}{warning} swing into a block" and not advice.is_green()
    }

    run.advance(0.6 * rng.float(), false, is_flooding: is_flooding)
  }
}
