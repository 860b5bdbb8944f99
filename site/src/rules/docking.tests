import random
import ./fleet { ShipNumber }
import ./samples { Move, play_out, ragged_frames, stirred_up }

const frame = 1.0 / 30.0

// Takes a wait and a burst from each pair, and then pumps dry. `watch` sees every frame.
fn play(number: ShipNumber, bursts: [(u8, u8)], watch: fn(Docking)) -> Docking {
  var docking = Docking(Ship(number)), moves = List<Move>()
  for (wait, hold) in bursts[..min(bursts.size, 8)] {
    moves.extend([:wait(wait % 60), :pump(hold % 30)])
  }

  play_out(edit docking, moves, (_, now, _) => watch(now))
  docking
}

test "the water falls only while the pump runs, and the pump runs on for a moment" {
  var docking = Docking(Ship(1))
  docking.advance(5.0, false)
  expect docking.level == full_level

  // It loses an eighth of a second in starting, and makes that up in stopping.
  docking.advance(2.0, true)
  expect docking.depth().is_near(9.5 - 0.6 * 1.875, 0.005)
  docking.advance(5.0, false)
  expect docking.depth().is_near(9.5 - 0.6 * 2.0, 0.005) and docking.flow == 0.0
}

test "a burst takes out what was reckoned for it, however fast the pump was going" {
  var docking = Docking(Ship(1))
  docking.advance(each(0.0, 0.1, 0.2, 1.0), true)
  reckoned = docking.level - docking.fall_from_burst(0.35)
  docking.advance(0.35, true)
  docking.advance(1.0, false)
  expect (docking.level - reckoned).abs() < 3 * millimeter
}

test "the pump is opened up once she's aground, and the water stops at the floor" {
  var docking = Docking(Ship(1))
  while docking.touch is none { docking.advance(frame, true) }
  before = docking.depth()
  docking.advance(2.0, true)
  expect docking.depth().is_near(before - 0.85 * 2.0, 0.005) and docking.outcome() is none
  docking.advance(8.0, true)
  expect docking.level == 0 and docking.flow == 0.0
}

// Leaves the pump alone, and times her from one crossing of the mark to the next but one.
fn time_a_swing(edit docking: Docking) -> F64 {
  var crossings = List<Int>(), steps = 0
  while crossings.size < 3 {
    was_ahead = docking.offset() > 0
    docking.advance(step_seconds, false)
    steps += 1
    if was_ahead != (docking.offset() > 0) { crossings.push(steps) }
  }

  F64(crossings[2] - crossings[0]) * step_seconds
}

test "the ship herself swings more slowly once the water has fallen" {
  // A long wave takes 108 m / √(9.81 × depth) to come back, and the game runs 2.8 times as fast.
  var docking = Docking(Ship(1))
  expect time_a_swing(edit docking).is_near(3.995, 0.03)
  docking.advance(6.0, true)
  docking.advance(1.0, false)
  expect docking.depth().is_near(5.9, 0.005) and time_a_swing(edit docking).is_near(5.070, 0.03)
}

test "the water piles up at the end that she has been carried toward, and tilts her with it" {
  // She starts 2.2 m ahead, which gives the surface a slope of 0.0088. Her own trim is 0.026.
  docking = Docking(Ship(1))
  expect docking.surface() == Surface { level: full_level, slope: 8800 }
  expect docking.pose() == Pose { offset: 2_200_000, lift: 7_019_360, slope: 34_800 }
}

test "as she settles, the blocks take just the weight that the water no longer bears" (
  number: ShipNumber,
  bursts: List<(u8, u8)>,
) {
  set_time_limit(120s)
  _ = play(number, bursts, docking => {
    touch = docking.touch else return
    (hull, pose) = (docking.ship.berth.hull, docking.pose())

    // While she's wet from end to end, the water bears her in proportion to her depth amidships.
    tilt = touch.surface.slope * docking.level / touch.surface.level
    depth = docking.level + tilt * pose.offset / meter - pose.lift
    if depth <= (pose.slope - tilt).abs() * hull.length / (2 * meter) { return }
    borne = hull.weight * depth / hull.draft
    expect (docking.readings().sum(it => it.load) + borne - hull.weight).abs() < 50
  })
}

test "the frame rate doesn't change where she lands" {
  var slow = Docking(Ship(3)), fast = Docking(Ship(3))
  for _ in 0..20 * 20 { slow.advance(1.0 / 20.0, true) }
  for _ in 0..20 * 144 { fast.advance(1.0 / 144.0, true) }
  expect slow.is_dry() and slow.offset() == fast.offset()
}

// This is how much of a block's corner she could cut unnoticed.
test "near the blocks, a step takes a fitting under 7 cm along and under 15 mm up or down" (
  number: ShipNumber,
  tenths: u8,
) {
  set_time_limit(120s)
  var docking = stirred_up(number, 6500 * millimeter, Int(tenths) % 60)
  while docking.touch is none {
    from = docking.pose()
    docking.advance(step_seconds, true)
    to = balance.floating_pose(docking.ship.berth.hull, docking.offset(), docking.surface())
    expect (to.offset - from.offset).abs() < 70 * millimeter
    expect docking.ship.berth.hull.fittings.all(
      it => (to.baseline(it.at) - from.baseline(it.at)).abs() < 15 * millimeter
    )
  }
}

test "the same holds give the very same docking, however they're cut into frames" (
  number: ShipNumber,
  seed: u32,
) {
  set_time_limit(120s)
  var rng = random.new(seed), whole = Docking(Ship(number))
  var cut = copy whole
  while not whole.is_dry() {
    (milliseconds, is_pumping) = (rng.below(3000), rng.below(4) > 0)
    is_flooding = whole.touch is not none and rng.below(2) == 0
    whole.advance(F64(milliseconds) / 1000.0, is_pumping, is_flooding: is_flooding)
    for seconds in ragged_frames(edit rng, milliseconds) {
      cut.advance(seconds, is_pumping, is_flooding: is_flooding)
    }

    expect cut == whole
  }
}

test "however it's pumped, she's held just while she's on a block" (
  number: ShipNumber,
  bursts: List<(u8, u8)>,
) {
  set_time_limit(120s)
  _ = play(number, bursts, docking => {
    survey = Survey(docking.ship.berth, docking.pose())
    if docking.touch is none { expect survey.total_load() == 0 }

    // At the moment of touching, she may be on the block by less than the balance's rounding.
    if docking.touch is some(touch) and docking.level < touch.surface.level - millimeter {
      expect survey.total_load() > 0
    }
  })
}

test "every fitting that meets a block on the way down is in the verdict" (
  number: ShipNumber,
  bursts: List<(u8, u8)>,
) {
  set_time_limit(120s)
  var struck = Set<Length>()
  docking = play(number, bursts, docking => {
    for fitting in Survey(docking.ship.berth, docking.pose()).crushed_fittings {
      struck.add(fitting.at)
    }
  })

  outcome = docking.outcome() else panic("the dock isn't dry")
  expect outcome.crushed_fittings.map(fitting => fitting.at) == struck.keys().sorted()
  expect (outcome.total_load() - docking.ship.berth.hull.weight).abs() < 50
  if docking.touch?.fitting is some(first) { expect outcome.crushed_fittings.has(first) }
}

// Pumps the dock dry a step at a time, and returns every fitting that was ever on a block.
fn drain_and_watch(edit docking: Docking) -> List<Fitting> {
  var struck = List<Fitting>()
  while not docking.is_dry() {
    docking.advance(step_seconds, true)
    struck.append(Survey(docking.ship.berth, docking.pose()).crushed_fittings)
  }

  docking.ship.berth.hull.fittings.filter(it => struck.has(it) or docking.touch?.fitting == it)
}

test "a rudder that strikes a block as she pivots stays crushed, though she settles with it clear" {
  var docking = stirred_up(498, 5500 * millimeter, 31)
  struck = drain_and_watch(edit docking)
  at_rest = docking.ship.survey_at(docking.offset()).crushed_fittings
  expect at_rest.map(it => it.kind.name) == ["sonar_dome", "thruster"]
  expect struck.map(it => it.kind.name) == ["rudder", "sonar_dome", "thruster"]
  expect docking.outcome()?.crushed_fittings == struck
}

test "however wide she's swinging, the verdict has just the fittings that met a block" (
  number: ShipNumber,
  tenths: u8,
) {
  set_time_limit(120s)
  var docking = stirred_up(number, 5500 * millimeter, Int(tenths) % 60)
  struck = drain_and_watch(edit docking)
  expect docking.outcome()?.crushed_fittings == struck
  expect docking.outcome()?.verdict == docking.ship.survey_at(docking.offset()).verdict
}

test "a block that's overloaded only while she settles is shown as loaded" {
  var docking = Docking(Ship(28))
  var passing = Set<Int>()
  docking.advance(3.5, false)
  while not docking.is_dry() {
    docking.advance(frame, true)
    for i, reading in docking.readings() {
      if reading.load > docking.ship.berth.rating and reading.state == :loaded {
        passing.add(i + 1)
      }
    }
  }

  expect in_meters(docking.offset()).is_near(-2.67, 0.01) and passing.keys() == [3]
  expect docking.readings()[2].state == :loaded
}

test "a block that's shown crushed on the way down is crushed in the verdict" (
  number: ShipNumber,
  bursts: List<(u8, u8)>,
) {
  set_time_limit(120s)
  var shown = Set<Length>()
  docking = play(number, bursts, docking => {
    for reading in docking.readings() {
      if reading.state == :crushed { shown.add(reading.block.at) }
    }
  })

  expect docking.outcome()?.readings == docking.readings()
  expect docking.outcome()?.count(:crushed) == shown.size
}
