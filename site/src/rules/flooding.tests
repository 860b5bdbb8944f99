// The flood valve's rules, which are in docking.stet.
import random
import ../picture/depiction { Depiction }
import ./docking { Docking, step_seconds }
import ./contact
import ./fleet { Ship, ShipNumber }
import ./landings
import ./samples { Move, after, make_moves, play_out }
import ./survey { Reading }
import ./units { Length, from_meters, in_meters, millimeter }

fn water(run: Docking) -> Text {
  "{run.depth().to_fixed(2)} m, with {in_meters(run.reserve).to_fixed(2)} m in reserve"
}

test "the valve raises the water half a meter a second, and pays only for what comes in" {
  var run = after(Docking(Ship(1)), [:flood(10)])
  expect water(run) == "9.50 m, with 3.00 m in reserve" and not run.is_flooded()
  run = after(run, [:pump(20), :wait(10)])
  expect water(run) == "8.30 m, with 3.00 m in reserve"
  run = after(run, [:both(10)])
  expect water(run) == "8.80 m, with 2.50 m in reserve" and run.is_flooded()
  run = after(run, [:flood(30)])
  expect water(run) == "9.50 m, with 1.80 m in reserve"
  expect water(after(run, [:pump(20), :wait(10)])) == "8.30 m, with 1.80 m in reserve"
}

test "six seconds spend the whole reserve at any frame rate, and nothing comes in after that" {
  frame_rate = each(10, 24, 60, 144)
  var run = after(Docking(Ship(1)), [:pump(60), :wait(10)])
  before = run.level
  for _ in 0..6 * frame_rate { run.advance(1.0 / F64(frame_rate), false, is_flooding: true) }
  expect run.reserve == 0 and run.level == before + 3_000_000
  expect after(run, [:flood(10)]).level == run.level
}

test "a pump that's still held runs down under the valve, just as if it had been let go" {
  start = after(Docking(Ship(1)), [:pump(30)])
  expect after(start, [:both(10)]) == after(start, [:flood(10)])
  expect water(after(start, [:both(10)])) == "8.20 m, with 2.50 m in reserve"
}

test "the inflow doesn't push her, and her swing follows the depth" {
  var run = after(Docking(Ship(1)), [:pump(50), :wait(10)])
  var twin = copy run.slosh
  for _ in 0..480 {
    run.advance(step_seconds, false, is_flooding: true)
    twin.advance(step_seconds, run.depth(), 0.0, 2.2)
  }

  expect run.slosh == twin and water(run) == "8.50 m, with 1.00 m in reserve"
}

test "a dry dock is final" {
  dry = after(Docking(Ship(1)), [:pump(160)])
  flooded = after(dry, [:flood(20)])
  expect flooded.is_dry() and not flooded.is_flooded() and flooded.outcome() == dry.outcome()
}

fn is_at(run: Docking, meters_ahead: F64, depth: F64) -> Bool {
  in_meters(run.offset()).is_near(meters_ahead, 0.05) and run.depth().is_near(depth, 0.02)
}

// Floods for this many tenths of a second, and returns the docking as it was just after she lifted.
fn flood_and_lift(edit run: Docking, tenths: Int) -> Docking {
  var lifted = List<Docking>()
  make_moves(edit run, [:flood(tenths)], (before, now, _) => {
    if before.touch is not none and now.touch is none { lifted.push(now) }
  })

  [only] = lifted else panic("she lifted {lifted.size} times")
  only
}

test "a late drop is lifted off, swings on from rest, and makes a textbook docking" {
  var run = after(Docking(Ship(1)), [:wait(18), :pump(90), :wait(10)])
  expect run.touch is not none and is_at(run, -0.83, 3.92)
  expect is_at(flood_and_lift(edit run, 20), -0.83, 4.53)
  expect is_at(run, -0.52, 4.92) and water(run).ends_with("2.00 m in reserve")

  run = after(run, [:pump(80)])
  outcome = run.outcome() else panic("the dock isn't dry")
  expect is_at(run, 0.02, 0.0) and outcome.verdict == :textbook and run.touch_count == 2
  expect (outcome.count(:loaded), outcome.count(:clear)) == (17, 7)
}

test "a reserve that's too small leaves her aground where she was" {
  var run = after(Docking(Ship(1)), [:wait(18), :pump(130), :wait(10)])
  expect is_at(run, -0.83, 0.52)
  run = after(run, [:flood(80)])
  expect is_at(run, -0.83, 3.52) and run.touch is not none and run.touch_count == 1

  outcome = after(run, [:pump(50)]).outcome() else panic("the dock isn't dry")
  expect outcome.verdict == :blocks_crushed and outcome.readings[4].state == :crushed
  expect (outcome.readings[4].load - 37_600).abs() < 100
}

test "a crushed rudder stays crushed afloat, and costs a good landing all its stars" {
  var run = after(Docking(Ship(1)), [:pump(80), :wait(10)])
  expect run.touch?.block_index == 1 and run.damage.fittings.map(it => it.kind.name) == ["rudder"]
  expect is_at(flood_and_lift(edit run, 20), -1.93, 4.95) and run.damage.fittings.size == 1

  run = after(run, [:wait(38), :pump(80)])
  outcome = run.outcome() else panic("the dock isn't dry")
  expect is_at(run, -0.05, 0.0) and outcome.verdict == :fitting_crushed
  expect (outcome.count(:loaded), outcome.count(:clear)) == (17, 7)
  expect run.earlier.fittings == outcome.crushed_fittings
}

test "a rudder that hit the side of a block has to clear its top, and is only struck once" {
  var run = after(Docking(Ship(1)), [:wait(7), :pump(85), :wait(5)])
  touch = run.touch else panic("she's afloat")
  top = landings.landing_at(run.ship, touch.offset).level
  expect touch.fitting is not none and top > touch.surface.level + 100 * millimeter
  while run.touch is not none { run.advance(step_seconds, false, is_flooding: true) }
  expect top <= run.level <= top + 4 * millimeter and run.slosh.speed == 0.0

  run = after(run, [:pump(10)])
  expect run.touch?.fitting == touch.fitting
    and run.touch_count == 2
    and run.damage.fittings.size == 1
}

fn crushed_blocks(readings: [Reading]) -> List<Int> {
  List.filled_by(readings.size, i => i + 1).filter(it => readings[it - 1].state == :crushed)
}

test "a crushed block stays crushed afloat, and leaves a good landing with one star" {
  var run = after(Docking(Ship(1)), [:wait(18), :pump(116), :wait(10)])
  expect is_at(run, -0.83, 1.71) and crushed_blocks(run.readings()) == [5]
  run = after(run, [:flood(60)])
  expect run.touch is none and run.depth().is_near(4.71, 0.02) and run.reserve == 0
  expect crushed_blocks(run.readings()) == [5] and run.readings().all(it => it.load == 0)

  run = after(run, [:wait(6), :pump(80)])
  outcome = run.outcome() else panic("the dock isn't dry")
  expect is_at(run, 0.0, 0.0) and outcome.peak_load() <= 28_800
  expect outcome.verdict == :blocks_crushed and crushed_blocks(outcome.readings) == [5]
  expect (outcome.count(:loaded), outcome.count(:clear)) == (16, 7)

  // It bears just as a whole one would.
  whole = run.ship.survey_at(run.offset())
  expect outcome.readings.map(it => it.load) == whole.readings.map(it => it.load)
  expect (outcome.readings[4].load - 25_000).abs() < 500
}

test "a crushed block that no longer touches her is reported as crushed, with no load" {
  var run = after(Docking(Ship(4)), [:pump(100), :wait(10)])
  expect in_meters(run.offset()).is_near(-2.65, 0.05) and crushed_blocks(run.readings()) == [4, 12]
  expect run.damage.fittings.map(it => it.kind.name) == ["rudder", "echo_sounder"]

  run = after(run, [:flood(60), :wait(47), :pump(100)])
  outcome = run.outcome() else panic("the dock isn't dry")
  expect is_at(run, 1.97, 0.0) and crushed_blocks(outcome.readings) == [3, 4, 7, 12, 15, 16]
  expect (outcome.count(:loaded), outcome.count(:clear), outcome.readings[3].load) == (8, 7, 0)
}

// She swings in meters, and lies aground in millionths of one.
test "wherever she lies, she floats off at just that offset" {
  var jumps = 0
  for offset in -5_500_000..=5_500_000 {
    if from_meters(in_meters(offset)) != offset { jumps += 1 }
  }

  expect jumps == 0
}

// Plays a docking to its end, as a player does who floods and pumps by turns once she has touched.
fn bounce(number: ShipNumber, seed: u32, watch: fn(Docking, Docking, Bool)) -> Docking {
  var run = Docking(Ship(number)), rng = random.new(seed)
  run.advance(F64(rng.below(40)) / 10.0, false)
  while run.touch is none { run.advance(0.1, true) }
  var moves = List<Move>()
  for _ in 0..4 {
    flood: Move = if rng.below(2) == 0 { :flood(rng.below(30)) } else { :both(rng.below(30)) }
    moves.extend([:pump(rng.below(20)), :wait(rng.below(4)), flood, :wait(rng.below(20))])
  }

  play_out(edit run, moves, watch)
  run
}

test "however it's played, the water rises only by the valve, by 3 m at most, and to 9.5 m" (
  number: ShipNumber,
  seed: u32,
) {
  set_time_limit(120s)
  var risen = 0
  _ = bounce(number, seed, (before, now, is_flooding) => {
    rise = max(now.level - before.level, 0)
    risen += rise
    expect rise <= if is_flooding { 16_700 } else { 0 }
    expect risen <= 3_000_000 and now.level <= 9_500_000
  })
}

// How far either end of the ship has gone up or down.
fn heave(before: Docking, now: Docking) -> Length {
  (from, to, hull) = (before.pose(), now.pose(), now.ship.berth.hull)
  rises = [hull.heel(), hull.forefoot()].map(at => to.baseline(at) - from.baseline(at))
  max(rises[0].abs(), rises[1].abs())
}

test "she lifts just when the chart says that she floats, from rest, and without a jump" (
  number: ShipNumber,
  seed: u32,
) {
  set_time_limit(120s)
  _ = bounce(number, seed, (before, _, is_flooding) => {
    touch = before.touch else return
    if not is_flooding { return }

    // This is one small step, in which 4.167 mm of water comes in.
    var now = copy before
    now.advance(step_seconds, false, is_flooding: true)
    expect now.offset() == touch.offset and heave(before, now) < 12 * millimeter
    expect (Depiction(now).water.shift - Depiction(before).water.shift).abs() < 0.25
    expect (landings.spot_of(now).level - landings.spot_of(before).level).abs() <= 4167

    berth = now.ship.berth
    spare = now.level - landings.landing_at(now.ship, touch.offset).level
    if now.touch is not none { expect spare < 10 or now.reserve == before.reserve }
    if now.touch is none {
      expect spare > -10 and now.slosh.speed == 0.0
      expect not berth.blocks.any(block => contact.is_touching(berth.hull, now.pose(), block))
    }
  })
}

test "however it's played, the verdict has all that was ever shown crushed, and nothing else" (
  number: ShipNumber,
  seed: u32,
) {
  set_time_limit(120s)
  var blocks = List<Int>(), fittings = Set<Length>()
  run = bounce(number, seed, (before, now, _) => {
    shown = crushed_blocks(now.readings())
    expect blocks.all(it => shown.has(it))
      and before.damage.fittings.all(it => now.damage.fittings.has(it))
    blocks = shown
    for fitting in now.damage.fittings { fittings.add(fitting.at) }
    expect now.damage.fittings.size == fittings.size
  })

  outcome = run.outcome() else panic("the dock isn't dry")
  expect crushed_blocks(outcome.readings) == blocks
  expect outcome.crushed_fittings.map(it => it.at) == fittings.keys().sorted()

  // Damage caps the stars of the place where she lies, and flooding costs none.
  cap = if fittings.size > 0 { 0 } else if blocks.size > 0 { 1 } else { 3 }
  expect outcome.verdict.stars == min(cap, run.ship.survey_at(run.offset()).verdict.stars)
}
