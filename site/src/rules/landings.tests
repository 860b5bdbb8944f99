import random
import ./fleet { ShipNumber }
import ./samples { ragged_frames, sample_berth, stirred_up }
import ./units { meter }

test "the clearance is under the keel on the mark, and under a fitting once that's over a block" {
  expect clearance(sample_berth(), Pose { offset: 0, lift: 3 * meter, slope: 0 })
    == 1300 * millimeter
  expect clearance(sample_berth(), Pose { offset: -3 * meter, lift: 3 * meter, slope: 0 })
    == 740 * millimeter
}

test "the chart foretells the verdict, and the level at which she touches" (
  number: ShipNumber,
  tenths: u8,
) {
  var run = Docking(Ship(number))
  run.advance(F64(tenths % 50) / 10.0, false)
  while not run.is_dry() { run.advance(0.1, true) }

  touch = run.touch else panic("she never touched")
  landing = landing_at(run.ship, touch.offset)
  expect run.outcome()?.verdict == landing.verdict
  expect touch.surface.level <= landing.level

  // A fitting can swing into the side of a block, and so be below its top when it touches.
  if touch.fitting is none { expect landing.level - touch.surface.level < 30 * millimeter }
}

test "the chart has a place for every offset, with the mark in the middle" {
  landings = chart(Ship(each(1..=12)))
  expect landings[landings.size / 2].offset == 0
    and landings[landings.size / 2].verdict == :textbook
  expect landings[0].offset <= -5500 * millimeter and landings[0].verdict == :fitting_crushed
}

test "the forecast looks 2.2 s ahead for the first ship, and half as far for the twelfth" {
  // The pump takes out 0.6 m a second, and loses an eighth of a second in starting.
  (number, seconds) = each((ShipNumber(1), 2.2), (ShipNumber(12), 1.1))
  end = forecast(Docking(Ship(number))).path.last() else panic("there's no path")
  expect in_meters(end.level).is_near(9.5 - 0.6 * (seconds - 0.125), 0.005)
}

test "the forecast comes true if the pump is held" (number: ShipNumber, tenths: u8) {
  var run = Docking(Ship(number))
  expect forecast(run).verdict is none
  run.advance(F64(tenths % 50) / 10.0, false)
  while forecast(run).verdict is none { run.advance(0.1, true) }

  foretold = forecast(run)
  while not run.is_dry() { run.advance(0.1, true) }
  expect foretold.path.last() == spot_of(run) and foretold.verdict == run.outcome()?.verdict
}

// Holds the pump until the dock is dry. Returns each place where the dotted line ended, once it had
// reached the ground, and last of all where she landed.
fn endings(start: Docking, frames: [F64]) -> List<(Spot?, Verdict?)> {
  var run = copy start, found = List<(Spot?, Verdict?)>(), count = 0
  while not run.is_dry() {
    if run.touch is none {
      line = forecast(run)
      if line.verdict is not none or found.size > 0 { found.push((line.path.last(), line.verdict)) }
    }

    run.advance(frames[count % frames.size], true)
    count += 1
  }

  found + [(some(spot_of(run)), run.outcome()?.verdict)]
}

test "ship 84 only just grazes a block, and has one ending at every frame rate" {
  set_time_limit(120s)
  paces: List<List<F64>> = [
    [0.1],
    [1.0 / 60.0],
    [1.0 / 75.0],
    [1.0 / 144.0],
    [0.007, 0.043, 0.016, 0.1, 0.021],
  ]
  found = Set.of(paces.flat_map(frames => endings(Docking(Ship(84)), frames))).keys()
  expect found.size == 1 and found[0].1 == :safe
  expect found[0].0 is some(spot) and in_meters(spot.offset).is_near(0.51, 0.05)
}

test "ship 2 lands where her line ends, after 813 frames at 144 a second" {
  set_time_limit(120s)
  var run = Docking(Ship(2))
  for _ in 0..813 { run.advance(1.0 / 144.0, false) }
  found = endings(run, [1.0 / 144.0])
  expect Set.of(found).size == 1 and found.size > 100
}

test "with the pump held, the line ends in one place and she lands there, whatever the frames" (
  number: ShipNumber,
  seed: u32,
) {
  set_time_limit(120s)
  var rng = random.new(seed)
  start = stirred_up(number, (6500 + rng.below(3000)) * millimeter, rng.below(60))
  found = endings(start, ragged_frames(edit rng, 2000))
  expect Set.of(found).size == 1 and found.size > 1
}
