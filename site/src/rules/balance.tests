import ./samples { sample_berth, sample_hull }
import ./survey { Survey }
import ./units { millimeter, tonne }

test "in deep water, the ship rests just as she floats" {
  surface = Surface { level: 8 * meter, slope: each(-12, 0, 9) * millimeter }
  offset = each(-3, 0, 2) * meter
  found = resting_pose(sample_berth(), offset, surface)
  expected = floating_pose(sample_hull(), offset, surface)
  expect (found.lift - expected.lift).abs() <= 3 and (found.slope - expected.slope).abs() <= 3
}

test "in a dry dock, the blocks carry all of her weight, and carry it in the right place" (
  place: i8,
) {
  offset = Int(place) * 35 * millimeter
  berth = sample_berth()
  pose = resting_pose(berth, offset, dry)
  expect (Survey(berth, pose).total_load() - 300 * tonne).abs() < 30

  // Twelve slices of 2.5 m have a mean square distance of 74.48 from amidships. With a trim of 0.02
  // and a draft of 2.5 m, that puts her weight 0.596 m aft.
  parts = berth.blocks.flat_map(block => contact.contacts(berth.hull, offset, block))
  center = parts.sum(part => part.load(300 * tonne, pose) * part.at) / (300 * tonne)
  expect (center + 596 * millimeter).abs() < 2 * millimeter
}

test "as the water falls, she pivots on her after blocks, and they take her weight by degrees" {
  berth = sample_berth()
  var last_slope = sample_hull().trim + 3, last_total = 0, first_loaded: Length? = none
  for level in reverse 170..=450 {
    pose = resting_pose(berth, 0, Surface { level: level * 10 * millimeter })
    survey = Survey(berth, pose)
    if first_loaded is none {
      first_loaded = survey.readings.last_where(it => it.load > 0)?.block.at
    }

    expect survey.total_load() >= last_total - 30
    if survey.count(:loaded) < 14 { expect pose.slope <= last_slope + 3 }
    (last_slope, last_total) = (pose.slope, survey.total_load())
  }

  expect first_loaded == -11_750 * millimeter
  expect last_slope.abs() < millimeter and last_total > 290 * tonne
}
