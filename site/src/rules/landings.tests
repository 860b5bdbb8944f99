import ./docking { Docking }
import ./fleet { ShipNumber }
import ./samples { sample_berth }
import ./units { meter }

test "the clearance is under the keel on the mark, and under a fitting once that's over a block" {
  expect clearance(sample_berth(), Pose { offset: 0, lift: 3 * meter, slope: 0 })
    == 1300 * millimeter
  expect clearance(sample_berth(), Pose { offset: -3 * meter, lift: 3 * meter, slope: 0 })
    == 740 * millimeter
}

test "the chart foretells the verdict, and the level at which she touches" (
  number: ShipNumber,
  tenths: u8,
) {
  var docking = Docking(Ship(number))
  docking.advance(F64(tenths % 50) / 10.0, false)
  while not docking.is_dry() { docking.advance(0.1, true) }

  touch = docking.touch else panic("she never touched")
  landing = landing_at(docking.ship, touch.offset)
  expect docking.outcome()?.verdict == landing.verdict
  expect touch.surface.level <= landing.level

  // A fitting can swing into the side of a block, and so be below its top when it touches.
  if touch.fitting is none { expect landing.level - touch.surface.level < 30 * millimeter }
}

test "the chart has a place for every offset, with the mark in the middle" {
  landings = chart(Ship(each(1..=12)))
  expect landings[landings.size / 2].offset == 0
    and landings[landings.size / 2].verdict == :textbook
  expect landings[0].offset <= -5500 * millimeter and landings[0].verdict == :fitting_crushed
}
