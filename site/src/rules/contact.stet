// Where a hull meets a block, and how much weight that puts on the block.
//
// The hull is rigid and the blocks are springs, so a block's load comes from how far it's squeezed.
import ./berth { Block, block_width }
import ./hull { Fitting, Hull }
import ./units { Kilograms, Length, Slope, meter, millimeter }

// Amidships is `offset` ahead of the mark, and the baseline there is `lift` above the floor.
pub data Pose { offset: Length, lift: Length, slope: Slope }

// The height of the baseline above the floor, at a place along the ship.
pub fn Pose.baseline(self, at: Length) -> Length { @lift + @slope * at / meter }

// The whole ship would squeeze a single block this far. A fitting is much softer, as it crumples.
const keel_travel = 1000 * millimeter
const fitting_travel = 5000 * millimeter

// A part of the ship that's directly over a block, at the place `at` along her. The two meet when
// her baseline there comes down to `height`.
pub data Contact { at: Length, height: Length, travel: Length where it > 0 }

// This is negative while there's a gap.
pub fn Contact.squeeze(self, pose: Pose) -> Length { @height - pose.baseline(@at) }

// It's rounded up, so that the lightest touch counts.
pub fn Contact.load(self, weight: Kilograms, pose: Pose) -> Kilograms {
  (weight * max(@squeeze(pose), 0)).ceil_div(@travel)
}

// The keel bears on a block at the point that's nearest to the block's middle. A block that's only
// partly under the keel is softer in proportion, so that its load never jumps as she moves along.
pub fn keel_contact(hull: Hull, offset: Length, block: Block) -> Contact? {
  at = try bearing_point(hull.heel(), hull.forefoot(), offset, block)
  covered =
    min(hull.forefoot() + offset, block.fore_edge()) - max(hull.heel() + offset, block.aft_edge())
  travel = keel_travel * block_width / max(covered, 1)
  Contact { at, height: block.top - hull.keel_rise(at), travel }
}

pub fn fitting_contact(hull: Hull, fitting: Fitting, offset: Length, block: Block) -> Contact? {
  at = try bearing_point(fitting.aft_edge(), fitting.fore_edge(), offset, block)
  Contact { at, height: block.top - hull.tip_height(fitting), travel: fitting_travel }
}

// It's none if no part of the ship between `from` and `to` is over the block.
fn bearing_point(from: Length, to: Length, offset: Length, block: Block) -> Length? {
  if to + offset <= block.aft_edge() or block.fore_edge() <= from + offset { return none }
  min(max(block.at - offset, from), to)
}

// Every part of the ship that could come down on this block.
pub fn contacts(hull: Hull, offset: Length, block: Block) -> List<Contact> {
  var found = hull.fittings.filter_map(fitting => fitting_contact(hull, fitting, offset, block))
  if keel_contact(hull, offset, block) is some(contact) { found.push(contact) }
  found
}

// Whether any of the ship between `from` and `to` is over the block.
spec fn is_over(from: Length, to: Length, pose: Pose, block: Block) -> Bool {
  block.aft_edge() < to + pose.offset and from + pose.offset < block.fore_edge()
}

pub fn is_keel_on(hull: Hull, pose: Pose, block: Block) -> Bool {
  // Some point of the keel really is over the block, and lower than its top.
  claim if result {
    any at in hull.heel()..=hull.forefoot() {
      block.aft_edge() <= at + pose.offset <= block.fore_edge()
        and pose.baseline(at) + hull.keel_rise(at) < block.top
    }
  }

  // And a keel that's over the middle of the block, and lower than its top there, always counts.
  spec middle = block.at - pose.offset
  claim if hull.heel() <= middle <= hull.forefoot() {
    result == (pose.baseline(middle) + hull.keel_rise(middle) < block.top)
  }

  // If the keel stops short of the middle, it's judged at that end.
  spec end = if middle < 0 { hull.heel() } else { hull.forefoot() }
  claim if middle < hull.heel() or hull.forefoot() < middle {
    result
      == (is_over(hull.heel(), hull.forefoot(), pose, block)
        and pose.baseline(end) + hull.keel_rise(end) < block.top)
  }

  keel_contact(hull, pose.offset, block) is some(contact) and contact.squeeze(pose) > 0
}

pub fn is_fitting_on(hull: Hull, fitting: Fitting, pose: Pose, block: Block) -> Bool {
  // Some point of the fitting really is over the block, and lower than its top.
  claim if result {
    any at in fitting.aft_edge()..=fitting.fore_edge() {
      block.aft_edge() <= at + pose.offset <= block.fore_edge()
        and pose.baseline(at) + hull.tip_height(fitting) < block.top
    }
  }

  // And a fitting that's over any of the block, and wholly lower than its top, always counts.
  spec is_above = is_over(fitting.aft_edge(), fitting.fore_edge(), pose, block)
  spec is_lower = every at in fitting.aft_edge()..=fitting.fore_edge() {
    pose.baseline(at) + hull.tip_height(fitting) < block.top
  }

  claim if is_above and is_lower { result }

  // In between, it's judged at its nearest point to the block's middle.
  spec nearest = (block.at - pose.offset).clamp(fitting.aft_edge(), fitting.fore_edge())
  claim result == (is_above and pose.baseline(nearest) + hull.tip_height(fitting) < block.top)

  fitting_contact(hull, fitting, pose.offset, block) is some(contact) and contact.squeeze(pose) > 0
}

pub fn is_touching(hull: Hull, pose: Pose, block: Block) -> Bool {
  // The keel and every fitting count, and nothing else does.
  claim result
    == (is_keel_on(hull, pose, block)
      or any fitting in hull.fittings { is_fitting_on(hull, fitting, pose, block) })

  is_keel_on(hull, pose, block)
    or hull.fittings.any(fitting => is_fitting_on(hull, fitting, pose, block))
}

pub fn load(hull: Hull, pose: Pose, block: Block) -> Kilograms {
  // A block carries weight if it touches the hull, and none if it doesn't.
  claim if is_touching(hull, pose, block) { result > 0 } else { result == 0 }

  var total = load_of(keel_contact(hull, pose.offset, block), hull, pose)
  for i, fitting in hull.fittings {
    invariant (total > 0)
      == (is_keel_on(hull, pose, block)
        or hull.fittings[..i].any(done => is_fitting_on(hull, done, pose, block)))

    total += load_of(fitting_contact(hull, fitting, pose.offset, block), hull, pose)
  }

  total
}

fn load_of(contact: Contact?, hull: Hull, pose: Pose) -> Kilograms {
  claim if contact is some(part) and part.squeeze(pose) > 0 { result > 0 } else { result == 0 }

  contact?.load(hull.weight, pose) else 0
}
