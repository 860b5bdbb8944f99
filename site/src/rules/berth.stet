// A row of blocks that's been laid for one ship, with a gap under each of her fittings.
//
// A place in the dock is measured from the mark, which is where amidships is meant to come down. A
// height is measured from the dock's floor.
import ./hull { Fitting, Hull }
import ./units { Kilograms, Length, meter, millimeter }

pub const block_width = 900 * millimeter

// The height of the blocks under the flat of the keel. The others are packed up to fit the hull.
pub const block_height = 1700 * millimeter

pub const least_spacing = 1500 * millimeter

// The row goes on past both ends of the ship, so that she has blocks under her wherever she lands.
const row_overrun = 4 * meter

pub data Block { at: Length, top: Length }

pub fn Block.aft_edge(self) -> Length { @at - block_width / 2 }
pub fn Block.fore_edge(self) -> Length { @at + block_width / 2 }

// How far a ship may land from the mark, either way, and still keep her fittings off the blocks.
pub type Leeway = Int where it >= 500 * millimeter

pub type Berth {
  pub readonly hull: Hull,
  pub readonly leeway: Leeway,
  pub readonly blocks: List<Block>,
  // The most that one block can carry.
  pub rating: Kilograms where it > 0,
}
  // However a berth was made, no block stands within the leeway of a fitting.
  claim every block in @blocks {
    every fitting in @hull.fittings {
      block.fore_edge() + @leeway <= fitting.aft_edge()
        or fitting.fore_edge() + @leeway <= block.aft_edge()
    }
  }

// The blocks start out rated for the whole ship, until someone works out what they'll carry.
pub fn Berth.new(hull: Hull, leeway: Leeway) -> Berth {
  claim result.hull == hull and result.leeway == leeway

  var blocks = List<Block>()
  for at in propose_places(hull, leeway) {
    block = Block { at, top: block_height + hull.keel_rise(at) }
    if hull.fittings.all(fitting => is_out_of_the_way(block, fitting, leeway)) {
      blocks.push(block)
    }
  }

  Berth { hull, leeway, blocks, rating: hull.weight }
}

fn is_out_of_the_way(block: Block, fitting: Fitting, leeway: Length) -> Bool {
  max(fitting.aft_edge() - block.fore_edge(), block.aft_edge() - fitting.fore_edge()) >= leeway
}

// Fills each stretch between two fittings, from the stern forward.
fn propose_places(hull: Hull, leeway: Length) -> List<Length> {
  margin = leeway + block_width / 2
  row_end = hull.length / 2 + row_overrun
  var places = List<Length>(), from = -row_end
  for fitting in hull.fittings.sorted_by(fitting => fitting.at) {
    places.append(spread(from, fitting.aft_edge() - margin))
    from = fitting.fore_edge() + margin
  }

  places + spread(from, row_end)
}

// Evenly spaced places, with one at each end if there's room for two.
fn spread(from: Length, to: Length) -> List<Length> {
  if to < from { return [] }
  gaps = (to - from) / least_spacing
  if gaps == 0 { return [(from + to) / 2] }
  List.filled_by(gaps + 1, i => from + (to - from) * i / gaps)
}
