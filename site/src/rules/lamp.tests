import random { Rng }
import ../words
import ./fleet { Ship, ShipNumber }
import ./follower { follow, glance, play_frame }
import ./samples { Move, after, near_the_blocks, stirred_up }
import ./survey { Survey }
import ./units { in_meters }

// --- Calming her ---

test "with more than 7 m of water, the lamp is green just while she's going ahead" (
  number: ShipNumber,
  tenths: u8,
) {
  set_time_limit(120s)
  run = stirred_up(number, each(9500, 8000, 7150) * millimeter, Int(tenths) % 60)
  expect run.level > 7000 * millimeter
  expect glance(run, landings.chart(run.ship))
    == if run.slosh.speed > 0.0 { Advice.calms } else { Advice.stirs }
}

// --- Following the green lamp ---

test "a beginner who pumps whenever the lamp is green docks the first ships by the textbook" {
  set_time_limit(120s)

  // There are twenty frames a second, and she reacts a quarter of a second late.
  var run = Docking(Ship(each(1..=6))), was_green = List.filled(5, false)
  chart = landings.chart(run.ship)
  var advice = glance(run, chart)
  for frame in 0..1200 {
    if run.touch is not none { break }
    was_green.push(advice.is_green())
    play_frame(edit run, edit advice, chart, 0.05, was_green[frame])
  }

  expect run.touch is not none and run.ship.survey_at(run.offset()).verdict == :textbook
}

test "following the lamp spares ships 12 and 197, and ship 11 a quarter of a second late" {
  set_time_limit(120s)
  (number, frames_late) = each((ShipNumber(12), 0), (ShipNumber(197), 0), (ShipNumber(11), 5))
  expect follow(Docking(Ship(number)), 20, frames_late) != :fitting_crushed
}

// She's on time, a tenth of a second late, or a quarter of a second late.
test "a follower earns two stars or three on each of the first six ships" {
  set_time_limit(120s)
  (frame_rate, frames_late) = each((20, 0), (20, 2), (20, 5), (60, 0), (60, 6), (60, 15))
  expect follow(Docking(Ship(each(1..=6))), frame_rate, frames_late) is some(:safe | :textbook)
}

// slow/followers.stet follows it for longer, and with other delays and frame rates.
test "a follower who's a quarter of a second late crushes no fitting on any ship" {
  set_time_limit(300s)
  first = each(1, 101, 201, 301, 401)
  numbers = List.filled_by(100, i => ShipNumber(first + i))
  expect numbers.filter(it => follow(Docking(Ship(it)), 12, 3, seconds: 40) == :fitting_crushed)
    == []
}

type FrameRate = Int where 10 <= it <= 30

test "however she was handled at first, a follower who takes over crushes nothing" (
  number: ShipNumber,
  frame_rate: FrameRate,
  seed: u32,
) {
  set_time_limit(120s)
  var rng = random.new(seed)
  start = stirred_up(number, (6000 + rng.below(3500)) * millimeter, rng.below(60))
  expect follow(start, frame_rate, rng.below(frame_rate / 4 + 1), seconds: 40) != :fitting_crushed
}

// --- Offers and promises ---

// A frame takes from 1/144 to 1/10 of a second, and short ones are the more common.
fn any_frame(edit rng: Rng) -> F64 { 1.0 / F64(10 + rng.below(135)) }

// Each moment at which the lamp makes a promise, in the seven seconds after a player has calmed the
// ship and brought her down to somewhere near the blocks.
fn promising_moments(ship: Ship, edit rng: Rng) -> List<Docking> {
  var run = Docking(ship), found = List<Docking>()
  low_enough = landings.landing_at(ship, 0).level + (500 + rng.below(600)) * millimeter
  while run.level > low_enough and run.touch is none {
    run.advance(0.05, run.slosh.is_calmed_by_pump())
  }

  chart = landings.chart(ship)
  for _ in 0..420 {
    if glance(run, chart) == :lands(:textbook) { found.push(run) }
    run.advance(1.0 / 60.0, false)
  }

  found
}

test "a promise is safe to take up late, whatever the pump does meanwhile" (
  number: ShipNumber,
  seed: u32,
) {
  set_time_limit(120s)
  var rng = random.new(seed)
  for moment in promising_moments(Ship(number), edit rng) {
    for lateness in [0.0, 0.25 * rng.float(), 0.25] {
      var run = copy moment
      for _ in 0..3 { run.advance(lateness / 3.0, rng.below(4) == 0) }
      while run.touch is none { run.advance(any_frame(edit rng), true) }
      expect run.ship.survey_at(run.offset()).crushed_fittings == [] and run.damage.fittings == []
    }
  }
}

test "a promise that's taken up at once stays green until she touches" (
  number: ShipNumber,
  seed: u32,
) {
  set_time_limit(120s)
  var rng = random.new(seed)
  ship = Ship(number)
  chart = landings.chart(ship)
  for i, moment in promising_moments(ship, edit rng) {
    if i % 5 != 0 { continue }
    var run = copy moment, advice = glance(moment, chart)
    while run.touch is none {
      expect advice.is_green()
      play_frame(edit run, edit advice, chart, any_frame(edit rng), true)
    }
  }
}

test "a promise that's taken up just after its frame stays green, though it earns only two stars" {
  calming: List<Move> = [:wait(20), :pump(20), :wait(22), :pump(22), :wait(24), :pump(24)]
  var run = after(Docking(Ship(1)), calming + [:wait(26)])
  chart = landings.chart(run.ship)
  var advice = glance(run, chart)
  expect advice == :lands(:textbook)

  // The lamp is next lit by the press.
  run.advance(0.09, false)
  play_frame(edit run, edit advice, chart, 0.0, true)
  while run.touch is none {
    expect advice.is_green()
      and words.lamp(advice, run.damage_shown(run.readings())) == "Keep holding"
    play_frame(edit run, edit advice, chart, step_seconds, true)
  }

  expect in_meters(run.offset()).is_near(-0.24, 0.05)
  expect after(run, [:pump(80)]).outcome()?.verdict.stars == 2
}

test "holding the valve ends a promise, which then has to be made afresh" {
  run = after(Docking(Ship(1)), [:wait(18), :pump(90), :wait(10), :flood(20)])
  chart = landings.chart(run.ship)
  promise = glance(run, chart)
  expect promise == :lands(:textbook) and promise.next(run, chart, :safe, true) == :keep_holding

  ended = promise.next(run, chart, :textbook, true, is_flooding: true)
  expect not ended.is_green() and ended.next(run, chart, :safe, true) == :lands(:safe)
}

test "after she lifts, a promise of a textbook landing is one that's kept" (
  number: ShipNumber,
  seed: u32,
) {
  set_time_limit(120s)
  var run = Docking(Ship(number)), rng = random.new(seed)
  chart = landings.chart(run.ship)
  run.advance(F64(rng.below(40)) / 10.0, false)
  while run.touch is none { run.advance(0.1, true) }
  run = after(run, [:pump(rng.below(15)), :flood(20 + rng.below(20))])
  for _ in 0..60 {
    if glance(run, chart) == :lands(:textbook) {
      while not run.is_dry() { run.advance(0.1, true) }
      expect run.outcome()?.verdict == :textbook
      return
    }

    run.advance(0.1, false)
  }
}

// Each tenth of a second at which the lamp offers any landing, while she's left near her blocks.
fn offers(ship: Ship, edit rng: Rng) -> List<(Docking, Advice)> {
  var run = near_the_blocks(ship, edit rng), found = List<(Docking, Advice)>()
  run.advance(rng.float(), false, is_flooding: true)
  chart = landings.chart(ship)
  for _ in 0..60 {
    if run.touch is not none { break }
    advice = glance(run, chart)
    if advice is :lands(:textbook | :safe) | :no_worse { found.push((run, advice)) }
    run.advance(0.1, false)
  }

  found
}

test "no landing that the lamp offers puts a fitting on a block, up to a quarter of a second late" (
  number: ShipNumber,
  seed: u32,
) {
  set_time_limit(120s)
  var rng = random.new(seed)
  for (moment, _) in offers(Ship(number), edit rng) {
    for steps_late in [0, rng.below(30), 30] {
      var run = copy moment
      run.advance(F64(steps_late) * step_seconds, false)
      while run.touch is none { run.advance(step_seconds, true) }
      expect run.ship.survey_at(run.offset()).crushed_fittings == []
        and run.damage.fittings == moment.damage.fittings
    }
  }
}

test "an offer that's taken up at once is named until she touches" (number: ShipNumber, seed: u32) {
  set_time_limit(120s)
  var rng = random.new(seed)
  ship = Ship(number)
  chart = landings.chart(ship)
  for i, (moment, offer) in offers(ship, edit rng) {
    if i % 3 != 0 { continue }
    var run = copy moment, advice = copy offer
    while run.touch is none {
      expect advice == offer
      play_frame(edit run, edit advice, chart, 0.1 * rng.float(), true)
    }
  }
}

// --- The warning ---

// Really leaves her alone for five seconds.
fn meets_a_block(start: Docking) -> Bool {
  var run = copy start
  for _ in 0..600 {
    run.advance(step_seconds, false)
    if run.touch is none { continue }
    if run.touch?.fitting is not none { return true }
    if Survey(run.ship.berth, run.pose()).crushed_fittings.size > 0 { return true }
    if run.flow == 0.0 { return false }
  }

  false
}

test "with the pump let go, the lamp warns just if a fitting would meet a block within 5 s" (
  number: ShipNumber,
  seed: u32,
) {
  set_time_limit(120s)
  var rng = random.new(seed)
  var run = near_the_blocks(Ship(number), edit rng), advice = Advice.stirs
  chart = landings.chart(run.ship)
  for _ in 0..8 {
    if run.touch is not none { return }
    is_flooding = rng.below(3) == 0
    advice =
      advice.next(run, chart, landings.forecast(run).verdict, false, is_flooding: is_flooding)
    said = words.lamp(advice, run.damage_shown(run.readings()))
    if not meets_a_block(run) {
      expect not said.contains("swing into")
    } else if is_flooding or advice is not :lands(:textbook | :safe) {
      damage = if run.damage.fittings.is_empty() { "" } else { "She's already damaged. " }
      warning = if run.reserve > 0 { "Flood now, or she'll" } else { "She's about to" }
      expect said == "{damage}{warning} swing into a block" and not advice.is_green()
    }

    run.advance(0.6 * rng.float(), false, is_flooding: is_flooding)
  }
}

// --- Aground ---

test "aground, the lamp foretells what pumping dry and flooding would really do" (
  number: ShipNumber,
  seed: u32,
) {
  set_time_limit(120s)
  var rng = random.new(seed)
  var run = after(Docking(Ship(number)), [:pump(20), :wait(rng.below(40)), :flood(rng.below(15))])
  while run.touch is none { run.advance(0.1, true) }

  // She's pumped to about the limit of the reserve, and the pump may still be going.
  limit = landings.landing_at(run.ship, run.offset()).level - run.reserve
  stop = limit + (rng.below(400) - 100) * millimeter
  while run.level > stop { run.advance(0.05, true) }
  run.advance(0.1 * F64(rng.below(4)), false)
  :aground(verdict, can_lift) = glance(run, []) else panic("she's afloat")

  var dry = copy run, flooded = copy run
  while not dry.is_dry() { dry.advance(0.5, true) }
  while flooded.reserve > 0 and flooded.touch is not none {
    flooded.advance(step_seconds, false, is_flooding: true)
  }

  expect dry.outcome()?.verdict == verdict

  // It reckons the pump's running down to within 4 mm, and on the safe side.
  is_close = run.flow > 0.0 and flooded.reserve < 4 * millimeter
  has_lifted = flooded.touch is none
  expect can_lift == has_lifted or (has_lifted and is_close)
}
