// The water rocks from end to end of the dock, and carries a floating ship with it.
//
// Lengths here are in meters, and times in seconds.
import math { tau }

pub const dock_length = 54.0

const gravity = 9.81

// A real basin of this size would take a quarter of a minute to swing, so the game runs faster.
const time_scale = 2.8

// The pump's intake is at the after end, so it draws the water that way, in meters a second
// squared.
const pump_pull = 0.9

// Each second, the wind makes up this share of the difference from the natural swing.
const recovery = 0.03

// The mooring lines let the ship go no further from the mark than this.
pub const longest_reach = 5.5

// The water piles up at the end that it has moved toward, with this slope for each meter.
const tilt_per_meter = 0.004

pub data Slosh { shift: F64, speed: F64 = 0.0 }

// The time for a long wave to cross the dock and come back. It's slower in shallower water.
pub fn period(depth: F64) -> F64 {
  2.0 * dock_length / (gravity * max(depth, 0.5)).sqrt() / time_scale
}

// How far it would go to each side if it were left alone now.
pub fn Slosh.swing(self, depth: F64) -> F64 { @shift.hypot(@speed * period(depth) / tau) }

// The slope of the surface. The last of the water lies flat.
pub fn Slosh.tilt(self, depth: F64) -> F64 { @shift * tilt_per_meter * min(depth / 3.0, 1.0) }

// The pump's pull is a brake just while the water is moving away from the intake.
pub fn Slosh.is_calmed_by_pump(self) -> Bool { @speed > 0.0 }

// `flow` is 0 when the pump is still, and 1 at full speed. `seconds` has to be a small step.
pub fn Slosh.advance(edit self, seconds: F64, depth: F64, flow: F64, natural_swing: F64) {
  restoring = -(tau / period(depth)).powi(2) * @shift
  wind = 2.0 * recovery * @speed * (natural_swing / max(@swing(depth), 0.2) - 1.0)
  @speed += (restoring + wind - pump_pull * flow) * seconds
  @shift += @speed * seconds
  if @shift.abs() > longest_reach { self = Slosh { shift: longest_reach.copysign(@shift) } }
}
