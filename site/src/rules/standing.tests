import ./balance
import ./hull { Fitting }
import ./samples { sample_berth, sample_hull }
import ./units { meter }

test "a ship isn't standing if she's a hair too high, too low or tilted" {
  berth = sample_berth()
  pose = balance.resting_pose(berth, 0, balance.dry)
  expect is_standing(berth, pose)

  // Fourteen blocks bear on her, so 20 microns change their load by 84 kg.
  nudge = each(-20, 20)
  expect not is_standing(berth, Pose { ..pose, lift: pose.lift + nudge })
  expect not is_standing(berth, Pose { ..pose, slope: pose.slope + nudge / 4 })
}

test "a berth with no blocks under the keel, or with them at one end only, is no place to rest" {
  expect can_rest_unharmed(sample_berth()) and has_footing(sample_berth())

  // No block is laid near a fitting, so a row of them leaves none from there to the bow.
  from = each(-20, 0)
  fittings = List.filled_by(20 - from, i => Fitting { kind: :thruster, at: (from + i) * meter })
  berth = Berth(Hull { ..sample_hull(), trim: 0, fittings }, meter)
  expect berth.blocks.is_empty() == (from == -20)
  expect not can_rest_unharmed(berth) and not has_footing(berth)
}
