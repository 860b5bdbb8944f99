import ./samples { sample_hull }
import ./units { tonne }

const middle_block = Block { at: 0, top: 1700 * millimeter }

fn level_at(offset_mm: Int, lift_mm: Int) -> Pose {
  Pose { offset: offset_mm * millimeter, lift: lift_mm * millimeter, slope: 0 }
}

test "a block's load grows with its squeeze, from nothing" {
  expect load(sample_hull(), level_at(0, 1701), middle_block) == 0
  expect load(sample_hull(), level_at(0, 1700), middle_block) == 0
  expect load(sample_hull(), level_at(0, 1650), middle_block) == 15 * tonne
  expect load(sample_hull(), level_at(0, 1600), middle_block) == 30 * tonne
}

test "a ship that's down by the stern loads a block aft, and not its twin forward" {
  pose = Pose { ..level_at(0, 1700), slope: 10 * millimeter }
  expect load(sample_hull(), pose, Block { ..middle_block, at: -6 * meter }) == 18 * tonne
  expect load(sample_hull(), pose, Block { ..middle_block, at: 6 * meter }) == 0
}

test "a block beyond the keel carries nothing, however low she is" {
  expect load(sample_hull(), level_at(0, 0), Block { ..middle_block, at: 12_450 * millimeter }) == 0
  expect load(sample_hull(), level_at(1, 0), Block { ..middle_block, at: 12_450 * millimeter }) > 0
}

test "a block that's half under the keel carries half as much" {
  block = Block { at: 12 * meter, top: 1700 * millimeter + sample_hull().keel_rise(12 * meter) }
  expect load(sample_hull(), level_at(0, 1600), block) == 15 * tonne
}

test "a fitting meets a block before the keel does, and then both bear on it" {
  // With the ship 3 m astern, the dome is over the middle block. It hangs 560 mm below the keel.
  expect load(sample_hull(), level_at(-3000, 2260), middle_block) == 0
  expect load(sample_hull(), level_at(-3000, 2160), middle_block) == 6 * tonne
  expect load(sample_hull(), level_at(-3000, 1660), middle_block) == (36 + 12) * tonne
}

test "a block's load is the sum of its contacts' loads" (offset: i8, place: i8, sink: u8) {
  (hull, pose) = (sample_hull(), level_at(Int(offset) * 40, 2300 - Int(sink) * 4))
  block = Block { ..middle_block, at: Int(place) * 130 * millimeter }
  parts = contacts(hull, pose.offset, block).map(contact => contact.load(hull.weight, pose))
  expect load(hull, pose, block) == parts.sum()
}
