// Finds the pose in which the water and the blocks together hold a ship up.
import ./berth { Berth }
import ./contact { Pose }
import ./hull { Hull }
import ./units { Length, Slope, from_meters, in_meters, meter }

// The water's surface is a plane, which is `level` above the floor at the mark.
pub data Surface { level: Length, slope: Slope = 0 }

pub const dry = Surface { level: 0 }

pub fn Surface.height(self, at: Length) -> Length { @level + @slope * at / meter }

// A floating ship follows the surface, and keeps her own trim on top of its slope.
pub fn floating_pose(hull: Hull, offset: Length, surface: Surface) -> Pose {
  Pose { offset, lift: surface.height(offset) - hull.draft, slope: hull.trim + surface.slope }
}

// A block pushes up in proportion to how far the baseline is below some height, and so does the
// water under each slice of the hull. Lengths are in meters, and a push is a share of her weight.
data Support { at: F64, height: F64, stiffness: F64 }

fn Support.push(self, lift: F64, slope: F64) -> F64 {
  @stiffness * max(@height - lift - slope * @at, 0.0)
}

const slice_count = 12

// The pose of a ship that's held `offset` from the mark, and is free to sink and to tilt.
pub fn resting_pose(berth: Berth, offset: Length, surface: Surface) -> Pose {
  claim result.offset == offset

  supports = block_supports(berth, offset) + water_supports(berth.hull, offset, surface)
  center = center_of_weight(berth.hull)

  // The higher her bow is, the further aft the push acts, so it's under her weight at one slope.
  slope =
    find_zero(-0.2, 0.2, tried => moment(supports, center, balanced_lift(supports, tried), tried))
  Pose { offset, lift: from_meters(balanced_lift(supports, slope)), slope: from_meters(slope) }
}

fn balanced_lift(supports: [Support], slope: F64) -> F64 {
  find_zero(-4.0, 12.0, lift => supports.sum(support => support.push(lift, slope)) - 1.0)
}

// How hard the supports are trying to raise her bow.
fn moment(supports: [Support], center: F64, lift: F64, slope: F64) -> F64 {
  supports.sum(support => support.push(lift, slope) * (support.at - center))
}

// Where a falling function crosses zero. Halving 16 meters this often leaves under a micron.
fn find_zero(from: F64, to: F64, falling: fn(F64) -> F64) -> F64 {
  var low = from, high = to
  for _ in 0..24 {
    middle = (low + high) / 2.0
    if falling(middle) > 0.0 { low = middle } else { high = middle }
  }

  (low + high) / 2.0
}

fn block_supports(berth: Berth, offset: Length) -> List<Support> {
  berth.blocks.flat_map(block => contact.contacts(berth.hull, offset, block)).map(part => Support {
    at: in_meters(part.at),
    height: in_meters(part.height),
    stiffness: 1.0 / in_meters(part.travel),
  })
}

// The hull is taken to have upright sides, so that every slice is equally buoyant.
fn water_supports(hull: Hull, offset: Length, surface: Surface) -> List<Support> {
  List.filled_by(slice_count, slice => {
    at = hull.length * (2 * slice + 1 - slice_count) / (2 * slice_count)
    Support {
      at: in_meters(at),
      height: in_meters(surface.height(at + offset)),
      stiffness: 1.0 / (in_meters(hull.draft) * F64(slice_count)),
    }
  })
}

// Her weight is directly over the middle of the water's push when she floats in still water.
fn center_of_weight(hull: Hull) -> F64 {
  moment(water_supports(hull, 0, Surface { level: hull.draft }), 0.0, 0.0, in_meters(hull.trim))
}
