// What it takes for a ship to stand on her blocks in a dry dock.
//
// This is the check on balance.stet, so it counts in whole numbers and shares no code with that.
import ./berth { Berth, Block, block_height }
import ./contact { Contact, Pose }
import ./hull { Hull }
import ./units { Kilograms, Length, from_meters, in_meters, millimeter }
import ./survey

// Each load is rounded up, and a pose is only good to a micron.
const weight_tolerance: Kilograms = 50
const place_tolerance = 2 * millimeter

// Her weight is over the middle of the water's push. That comes from twelve equal slices of her,
// whose mean square distance from amidships is 143/1728 of her length squared.
fn weight_place(hull: Hull) -> Length {
  -hull.trim * (hull.length / millimeter).pow(2) * 143 / (1728 * hull.draft)
}

fn parts_over_blocks(berth: Berth, offset: Length) -> List<Contact> {
  berth.blocks.flat_map(block => contact.contacts(berth.hull, offset, block))
}

// The blocks carry all of her weight, carry it in the right place, and hold her well off the floor.
pub fn is_standing(berth: Berth, pose: Pose) -> Bool {
  hull = berth.hull
  total = berth.blocks.sum(block => contact.load(hull, pose, block))
  moment = parts_over_blocks(berth, pose.offset).sum(part => part.load(hull.weight, pose) * part.at)
  (total - hull.weight).abs() < weight_tolerance
    and (moment / hull.weight - weight_place(hull)).abs() < place_tolerance
    and hull.fittings.all(it => pose.baseline(it.at) + hull.tip_height(it) > block_height / 2)
}

// Whether she has a resting position that spares her fittings.
pub fn can_rest_unharmed(berth: Berth) -> Bool {
  claim if result {
    pose_on_the_mark(berth) is some(resting)
      and is_standing(berth, resting)
      and every it in berth.hull.fittings { not survey.is_on_a_block(berth, resting, it) }
  }

  pose = pose_on_the_mark(berth) else return false
  is_standing(berth, pose)
    and not berth.hull.fittings.any(it => survey.is_on_a_block(berth, pose, it))
}

// On the mark, every block under the keel fits her and bears on her, so the pose that balances her
// has a formula. It's only a proposal, which `is_standing` judges.
pub fn pose_on_the_mark(berth: Berth) -> Pose? {
  springs =
    parts_over_blocks(berth, 0).map(part => (in_meters(part.at), 1.0 / in_meters(part.travel)))
  if springs.size < 2 { return none }

  stiffness = springs.sum(((_, rate)) => rate)
  middle = springs.sum(((at, rate)) => rate * at) / stiffness
  spread = springs.sum(((at, rate)) => rate * (at - middle) * (at - middle))
  slope = (middle - in_meters(weight_place(berth.hull))) / spread
  lift = block_height - from_meters(1.0 / stiffness + slope * middle)
  Pose { offset: 0, lift, slope: from_meters(slope) }
}

// Whether her weight is between two blocks that are under her keel, wherever in her leeway she
// lands.
pub fn has_footing(berth: Berth) -> Bool {
  spec weight_at = weight_place(berth.hull)
  claim if result {
    every offset in -berth.leeway..=berth.leeway {
      (any block in berth.blocks { berth.hull.heel() <= block.at - offset < weight_at })
        and any block in berth.blocks { weight_at < block.at - offset <= berth.hull.forefoot() }
    }
  }

  (hull, leeway, center) = (berth.hull, berth.leeway, weight_place(berth.hull))
  berth.blocks.any(block => hull.heel() + leeway <= block.at < center - leeway)
    and berth.blocks.any(block => center + leeway < block.at <= hull.forefoot() - leeway)
}
