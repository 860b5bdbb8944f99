// A docking as it's drawn. It's smoother than the rules' steps, and nothing is judged by it.
import ../rules/contact { Pose }
import ../rules/docking { Docking, Touch, full_level, step_seconds }
import ../rules/fleet { Ship }
import ../rules/hull { Fitting }
import ../rules/landings { Spot }
import ../rules/slosh { Slosh }
import ../rules/units { Length, from_meters, in_meters }

const stray_seconds = 0.3

pub data Depiction {
  ship: Ship,
  pose: Pose,
  touch: Touch?,
  crushed_fittings: List<Fitting>,
  level: Length,
  water: Slosh,
  flow: F64,
  is_filling: Bool,
}

// It's carried on past the latest step, so that she moves smoothly.
pub fn Depiction.new(now: Docking) -> Depiction {
  seconds = now.spare_seconds()
  risen = now.level + from_meters(now.rise_rate() * seconds)
  level = if now.is_dry() { 0 } else { risen.clamp(1, full_level) }
  moved = Slosh { ..now.slosh, shift: now.slosh.shift + now.slosh.speed * seconds }
  Depiction {
    ship: now.ship,
    pose: now.pose_in(moved, level),
    touch: now.touch,
    crushed_fittings: now.damage.fittings,
    level,
    water: Slosh { ..moved, shift: moved.shift + stray(now) },
    flow: now.flow,
    is_filling: now.is_filling,
  }
}

// The water sloshes on around a grounded ship, and the rules put it at rest with her as she lifts.
// It's drawn catching her up instead, so that its surface doesn't jump.
fn stray(now: Docking) -> F64 {
  kept_per_step = 1.0 - step_seconds / stray_seconds
  now.lifts.sum(lift => lift.water_ahead * kept_per_step.powi(now.step_count - lift.step))
}

pub fn Depiction.is_dry(self) -> Bool { @level == 0 }

pub fn Depiction.depth(self) -> F64 { in_meters(@level) }

pub fn Depiction.spot(self) -> Spot { Spot(@pose.offset, @level, @touch) }
