// What would happen at each place where a ship could come down. The docking sight is drawn from
// this.
import ./balance
import ./berth { Berth }
import ./contact { Pose }
import ./docking { Docking, Touch, steps_per_second }
import ./fleet { Ship }
import ./slosh { Slosh }
import ./survey { Verdict }
import ./units { Length, from_meters, in_meters, millimeter }

pub const spacing = 40 * millimeter

// A ship that's `offset` from the mark touches when the water falls to `level`.
pub data Landing { offset: Length, level: Length, verdict: Verdict }

// They're in order from astern to ahead, as far as the mooring lines reach.
pub fn chart(ship: Ship) -> List<Landing> {
  count = from_meters(slosh.longest_reach).ceil_div(spacing)
  List.filled_by(2 * count + 1, i => landing_at(ship, (i - count) * spacing))
}

pub fn landing_at(ship: Ship, offset: Length) -> Landing {
  surface = docking.surface_of(Slosh { shift: in_meters(offset) }, docking.full_level)
  gap = clearance(ship.berth, balance.floating_pose(ship.berth.hull, offset, surface))
  Landing { offset, level: surface.level - gap, verdict: ship.survey_at(offset).verdict }
}

// How far a ship could go straight down before any part of her met a block.
pub fn clearance(berth: Berth, pose: Pose) -> Length {
  parts = berth.blocks.flat_map(block => contact.contacts(berth.hull, pose.offset, block))
  parts.map(part => -part.squeeze(pose)).min() else panic("there's no block under the ship")
}

// A point on the ship's way down.
pub data Spot { offset: Length, level: Length }

// It stays where she touched, until the water rises past that.
pub fn Spot.new(offset: Length, level: Length, touch: Touch?) -> Spot {
  Spot { offset, level: max(level, touch?.surface.level else level) }
}

pub fn spot_of(now: Docking) -> Spot { Spot(now.offset(), now.level, now.touch) }

// Where she'd go if the pump were held from now on. There's a verdict if she'd touch within it.
pub data Forecast { path: List<Spot>, verdict: Verdict? }

// It looks only a second or two ahead, so it's no help until she's been brought down close.
pub fn forecast(now: Docking) -> Forecast {
  var future = copy now, path: List<Spot> = [spot_of(now)]
  for _ in 0..now.ship.foresight {
    future.advance_afloat(steps_per_second / 10, true)
    path.push(spot_of(future))
    if future.touch is some(touch) {
      return Forecast { path, verdict: now.ship.survey_at(touch.offset).verdict }
    }
  }

  Forecast { path, verdict: none }
}
