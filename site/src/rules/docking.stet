// One attempt to dock a ship, from a full dock to a dry one.
import ./balance { Surface }
import ./berth { Berth, Block }
import ./contact { Pose }
import ./fleet { Ship }
import ./hull { Fitting }
import ./slosh { Slosh }
import ./survey { Damage, Reading, Survey }
import ./units { Length, from_meters, in_meters, meter, millimeter }

pub const full_level = 9500 * millimeter

// How fast the pump lowers the water, in meters a second. It's opened up once she's aground.
const afloat_rate = 0.6
const aground_rate = 0.85

// The pump takes this long to reach full speed, and as long again to stop.
const spin_seconds = 0.25

// The flood valve raises the water this fast, in meters a second, until its reserve is spent.
const flood_rate = 0.5
pub const full_reserve = 3000 * millimeter

// She moves in steps that are all alike, so that her path doesn't depend on the frames.
pub const steps_per_second = 120
pub const step_seconds = 1.0 / F64(steps_per_second)

// Time is added up in whole ticks. A microsecond is a whole number of them, and so is a frame at
// any usual rate.
const ticks_per_second = 9_000_000
const step_ticks = ticks_per_second / steps_per_second

// Where and how the floating ship met a block. `fitting` is none if it was her keel that met it.
pub data Touch { offset: Length, surface: Surface, block_index: Int, fitting: Fitting? }

// The step in which she floated off, and how many meters ahead of her the water had sloshed by
// then.
pub data Lift { step: Int, water_ahead: F64 }

pub type Docking {
  pub readonly ship: Ship,
  pub readonly level: Length where it >= 0,
  pub readonly step_count: Int = 0,
  // The time since the latest step, which is too short for another.
  spare_ticks: Int = 0,
  // How much further the valve can raise the water.
  pub readonly reserve: Length = full_reserve,
  // Whether water came in during the latest step.
  pub readonly is_filling: Bool = false,
  pub readonly slosh: Slosh,
  // This is 0 when the pump is still, and 1 at full speed.
  pub readonly flow: F64 = 0.0,
  // This is none while she's afloat.
  pub readonly touch: Touch? = none,
  pub readonly touch_count: Int = 0,
  pub readonly lifts: List<Lift> = [],
  // A fitting that has met a block is crushed, even if it's lifted clear again as she pivots. A
  // block that's shown crushed is noted only as the next step begins, since her readings are slow
  // to work out. So this is complete while she's afloat, and otherwise `damage_shown` is.
  pub readonly damage: Damage = Damage {},
  // What had been crushed when she last lifted.
  pub readonly earlier: Damage = Damage {},
}
  // The dock never overflows, and the reserve is never overdrawn.
  claim @level <= full_level and 0 <= @reserve <= full_reserve
  // No fitting is harmed while she's afloat, or by a landing within her leeway.
  claim @damage.fittings == @earlier.fittings
    or (@touch is some(touch) and touch.offset.abs() > @ship.berth.leeway)
  // A block is harmed only by a landing that would leave it overloaded.
  claim every block in @damage.blocks {
    @earlier.blocks.has(block) or (@touch is some(touch) and is_doomed(@ship.berth, touch, block))
  }
  // What's been crushed is her own, so the survey can't overlook it.
  claim every it in @damage.fittings { @ship.berth.hull.fittings.has(it) }
  claim every it in @damage.blocks { @ship.berth.blocks.has(it) }
  // Without the valve, there's no earlier touch.
  claim @reserve < full_reserve or @earlier == Damage {}
  // A fitting that's the first part of her to meet a block is crushed.
  claim if @touch?.fitting is some(first) { @damage.fittings.has(first) }
  // She's aground only where she really floated into a block.
  claim if @touch is some(touch) { is_real(@ship.berth, touch) }

spec fn is_real(berth: Berth, touch: Touch) -> Bool {
  block = berth.blocks.get(touch.block_index) else return false
  if balance.floating_pose(berth.hull, touch.offset, touch.surface) returns afloat {
    match touch.fitting {
      some(part) => contact.is_fitting_on(berth.hull, part, afloat, block)
      none => contact.is_keel_on(berth.hull, afloat, block)
    }
  }
}

spec fn is_doomed(berth: Berth, touch: Touch, block: Block) -> Bool {
  lies = balance.resting_pose(berth, touch.offset, balance.dry)
  contact.load(berth.hull, lies, block) > berth.rating
}

pub fn Docking.new(ship: Ship) -> Docking {
  claim identical(result.ship, ship) and result.level == full_level and result.touch is none
  claim result.level == 9500 * millimeter and result.reserve == 3000 * millimeter

  Docking { ship, level: full_level, slosh: Slosh { shift: in_meters(ship.natural_swing) } }
}

// --- The water, and how she lies ---

pub fn Docking.is_dry(self) -> Bool { @level == 0 }

pub fn Docking.depth(self) -> F64 { in_meters(@level) }

pub fn Docking.surface(self) -> Surface { surface_of(@slosh, @level) }

pub fn surface_of(slosh: Slosh, level: Length) -> Surface {
  Surface { level, slope: from_meters(slosh.tilt(in_meters(level))) }
}

// How far the ship is ahead of the mark.
pub fn Docking.offset(self) -> Length {
  claim if @touch is some(touch) { result == touch.offset }

  @touch?.offset else from_meters(@slosh.shift)
}

pub fn Docking.pose(self) -> Pose {
  claim if @touch is some(touch) { result.offset == touch.offset }
  claim result.offset == @offset()

  // She floats until she touches, and in a dry dock nothing but the blocks holds her up.
  claim if @touch is none {
    result == balance.floating_pose(@ship.berth.hull, @offset(), @surface())
  }

  claim if @touch is some(touch) and @level == 0 {
    result == balance.resting_pose(@ship.berth, touch.offset, balance.dry)
  }

  @pose_in(@slosh, @level)
}

// How she'd lie in this water, if she neither touched nor lifted.
pub fn Docking.pose_in(self, slosh: Slosh, level: Length) -> Pose {
  touch = @touch else return balance.floating_pose(
    @ship.berth.hull,
    from_meters(slosh.shift),
    surface_of(slosh, level),
  )

  // A ship that's aground feels the slope of the water die away as it drains. If she felt each
  // swing, one could lift her off again. It comes back with the water, and no further, so that she
  // lifts at the slope that she'll float on.
  touched_at = max(touch.surface.level, 1)
  slope = touch.surface.slope * min(level, touched_at) / touched_at
  balance.resting_pose(@ship.berth, touch.offset, Surface { level, slope })
}

// --- What her blocks carry, and what's crushed ---

// The blocks as they are now. One can be overloaded for a moment as she settles, and doesn't count
// as crushed unless it's left that way.
pub fn Docking.readings(self) -> List<Reading> {
  spec berth = @ship.berth

  // Each block is shown exactly once, with the load that it has now.
  claim result.size == berth.blocks.size
  claim every i, it in result {
    it.block == berth.blocks[i] and it.load == contact.load(berth.hull, @pose(), it.block)
  }

  // It carries weight just if it touches her, and is shown clear just if it's whole and doesn't.
  claim every it in result {
    (it.state == :clear) == (it.load == 0 and not @damage.blocks.has(it.block))
  }

  claim if @pose() returns pose {
    every it in result {
      (it.load > 0) == contact.is_touching(berth.hull, pose, it.block)
    }
  }

  // It's shown crushed just if it has been, or if it's overloaded and still will be once the dock
  // is dry.
  claim every it in result {
    if @damage.blocks.has(it.block) { it.state == :crushed }
  }

  claim if @touch is some(touch) {
    every it in result {
      (it.state == :crushed)
        == (@damage.blocks.has(it.block)
          or (it.load > berth.rating and is_doomed(berth, touch, it.block)))
    }
  }

  // The picture of a dry dock agrees with the report.
  claim if @outcome() is some(found) { result == found.readings }

  now = Survey(@ship.berth, @pose(), damage: @damage).readings

  // Her pose at rest is slow to find, so it's skipped unless another block is overloaded.
  if now.all(it => it.state != :crushed or @damage.blocks.has(it.block)) { return now }
  at_rest = @prospect() else return now
  without_passing_overloads(now, at_rest.readings)
}

fn without_passing_overloads(now: [Reading], at_rest: [Reading]) -> List<Reading> {
  require now.size == at_rest.size
  claim result.size == now.size
  claim every i, it in result { it.block == now[i].block and it.load == now[i].load }
  claim every i, it in result { (it.state == :clear) == (now[i].state == :clear) }
  claim every i, it in result {
    (it.state == :crushed) == (now[i].state == :crushed and at_rest[i].state == :crushed)
  }

  List.filled_by(now.size, i => {
    is_passing = now[i].state == :crushed and at_rest[i].state != :crushed
    if is_passing { Reading { ..now[i], state: :loaded } } else { now[i] }
  })
}

// All that's crushed by now. It's given her readings, so as not to work them out again.
pub fn Docking.damage_shown(self, readings: [Reading]) -> Damage {
  Damage { ..@damage, blocks: crushed_among(readings) }
}

fn crushed_among(readings: [Reading]) -> List<Block> {
  claim every it in readings {
    if it.state == :crushed { result.has(it.block) }
  }

  claim every block in result {
    any it in readings { it.block == block and it.state == :crushed }
  }

  readings.filter(it => it.state == :crushed).map(it => it.block)
}

// What the survey would find if the dock were dry now. It's none while she's afloat.
pub fn Docking.prospect(self) -> Survey? {
  claim (result is none) == (@touch is none)
  claim if result is some(found) { counts_all_damage(self, found) }

  touch = try @touch
  lies = balance.resting_pose(@ship.berth, touch.offset, balance.dry)
  Survey(@ship.berth, lies, damage: @damage)
}

spec fn counts_all_damage(docking: Docking, found: Survey) -> Bool {
  (every it in docking.damage.fittings {
    found.crushed_fittings.has(it) and found.verdict.stars == 0
  })
    and every block in docking.damage.blocks {
      found.verdict.stars <= 1
        and any it in found.readings { it.block == block and it.state == :crushed }
    }
}

// There's no verdict until the dock is dry.
pub fn Docking.outcome(self) -> Survey? {
  claim (result is none) == (@level > 0)
  claim if result is some(found)
      and @touch is some(touch)
      and touch.offset.abs() <= @ship.berth.leeway {
    every it in found.crushed_fittings { @earlier.fittings.has(it) }
  }

  // It's the survey of this ship, as she lies where she came down.
  claim if result is some(found) { found == Survey(@ship.berth, @pose(), damage: @damage) }

  claim if result is some(found) and @touch is some(touch) {
    lies = balance.resting_pose(@ship.berth, touch.offset, balance.dry)
    found.verdict.stars == survey.stars_earned(@ship.berth, lies, @damage)
  }

  // Whatever was crushed counts, wherever she lies now.
  claim if result is some(found) { counts_all_damage(self, found) }

  // If no earlier touch crushed a block, the blocks are judged by their last loads alone.
  claim if result is some(found) and @earlier.blocks.is_empty() {
    every it in found.readings { (it.state == :crushed) == (it.load > @ship.berth.rating) }
  }

  if @is_dry() { Survey(@ship.berth, @pose(), damage: @damage) } else { none }
}

// The survey that she'd get as she lies now, if no earlier touch had crushed anything.
pub fn Docking.last_landing(self) -> Survey {
  fittings = @damage.fittings.filter(it => not @earlier.fittings.has(it))
  Survey(@ship.berth, @pose(), damage: Damage { fittings })
}

// --- The passing of time ---

// While the valve is held, the pump counts as let go.
pub fn Docking.advance(edit self, seconds: F64, is_pumping: Bool, is_flooding: Bool = false) {
  require seconds >= 0.0
  claim rises_only_by_valve(old self, self, is_flooding)

  // A ship that has touched stays where she touched, unless water comes in.
  claim if old @touch is not none and @reserve == old @reserve { identical(@touch, old @touch) }

  // It's the same ship on the same blocks, and a crushed fitting is never whole again.
  claim identical(@ship, old @ship)
  claim every fitting in old @damage.fittings { @damage.fittings.has(fitting) }
  claim if has_missed_nothing(old self) { has_missed_nothing(self) }

  // A block that has been shown crushed is kept so, before anything moves.
  claim every block in old @damage.blocks { @damage.blocks.has(block) }
  claim if old @touch is not none {
    every it in old @readings() {
      if it.state == :crushed {
        @damage.blocks.has(it.block) or has_stood_still(old self, self)
      }
    }
  }

  ticks = (seconds * F64(ticks_per_second)).round().to_int() else panic("a time isn't finite")
  steps = (@spare_ticks + ticks) / step_ticks
  @spare_ticks += ticks - steps * step_ticks
  for _ in 0..steps {
    @keep_crushed_blocks()
    @step(is_pumping and not is_flooding, is_flooding)
  }
}

spec fn has_stood_still(previous: Docking, now: Docking) -> Bool {
  identical(now, Docking { ..previous, spare_ticks: now.spare_ticks })
}

// For looking ahead, with the valve shut. It stops at her touch, since she's slow to work out after
// that.
pub fn Docking.advance_afloat(edit self, steps: Int, is_pumping: Bool) {
  for _ in 0..steps {
    if @touch is not none { return }
    @step(is_pumping, false)
  }
}

fn Docking.keep_crushed_blocks(edit self) {
  claim identical(self, Docking {
    ..old self,
    damage: Damage { ..old @damage, blocks: @damage.blocks },
  })

  // The blocks that stay crushed are just those that were shown so.
  claim every block in old @damage.blocks { @damage.blocks.has(block) }
  claim if @touch is not none {
    every it in old @readings() { @damage.blocks.has(it.block) == (it.state == :crushed) }
  }

  if @touch is not none { @damage.blocks = crushed_among(@readings()) }
}

fn Docking.step(edit self, is_pumping: Bool, is_flooding: Bool) {
  claim rises_only_by_valve(old self, self, is_flooding)
  claim if old @touch is not none and @reserve == old @reserve { identical(@touch, old @touch) }
  claim identical(@ship, old @ship)
  claim every fitting in old @damage.fittings { @damage.fittings.has(fitting) }
  claim has_missed_nothing(self)
  claim has_invented_nothing(old self, self)
  claim @damage.blocks == old @damage.blocks

  // She stays where she touched until water comes in and she'd float there. Then she's afloat at
  // that spot, and at rest.
  claim if old @touch is some(touch) {
    if @reserve < old @reserve and @would_float(touch.offset, @level) {
      @touch is none and identical(@slosh, Slosh { shift: in_meters(touch.offset) })
    } else {
      identical(@touch, old @touch)
    }
  }

  @step_count += 1
  reserve_before = @reserve
  if is_flooding { @let_in() }
  @is_filling = @reserve < reserve_before
  spin = step_seconds / spin_seconds
  @flow = (@flow + if is_pumping and not @is_dry() { spin } else { -spin }).clamp(0.0, 1.0)
  @level -= from_meters(@pump_rate() * step_seconds).clamp(0, @level)
  @slosh.advance(step_seconds, @depth(), @flow, in_meters(@ship.natural_swing))
  if @is_filling { @lift_if_clear() }
  @notice_contacts()
}

pub fn Docking.spare_seconds(self) -> F64 { F64(@spare_ticks) / F64(ticks_per_second) }

// How fast the water is rising, in meters a second.
pub fn Docking.rise_rate(self) -> F64 {
  (if @is_filling { flood_rate } else { 0.0 }) - @pump_rate()
}

// --- The pump ---

fn Docking.pump_rate(self) -> F64 {
  @flow * if @touch is none { afloat_rate } else { aground_rate }
}

// How much further the water falls under a floating ship, if the pump is held for this long and
// then let go. Running down makes up for all of running up, and is extra if the pump is already
// going.
pub fn Docking.fall_from_burst(self, seconds: F64) -> Length {
  require seconds >= spin_seconds

  from_meters(afloat_rate * (seconds + spin_seconds / 2.0 * @flow * (2.0 - @flow)))
}

// --- The flood valve ---

// Each rise comes out of the reserve, which nothing refills. A dry dock is final.
spec fn rises_only_by_valve(previous: Docking, now: Docking, is_flooding: Bool) -> Bool {
  spent = previous.reserve - now.reserve
  spent >= 0
    and now.level - previous.level <= spent
    and if not is_flooding or previous.level == 0 { spent == 0 }
}

// Whether any water has come in.
pub fn Docking.is_flooded(self) -> Bool { @reserve < full_reserve }

fn Docking.let_in(edit self) {
  // The reserve pays for just the water that comes in.
  claim @level + @reserve == old @level + old @reserve

  if @is_dry() { return }

  // It's rounded up, so that six seconds leave none of the reserve.
  wanted = (flood_rate * step_seconds * F64(meter)).ceil().to_int_clamped(0, full_reserve)
  inflow = min(wanted, min(@reserve, full_level - @level))
  @level += inflow
  @reserve -= inflow
}

fn Docking.lift_if_clear(edit self) {
  require @is_flooded()

  offset = @touch?.offset else return
  if not @would_float(offset, @level) { return }
  @lifts.push(Lift { step: @step_count, water_ahead: @slosh.shift - in_meters(offset) })
  @slosh = Slosh { shift: in_meters(offset) }
  @touch = none
  @earlier = @damage
}

// Whether she'd float clear of every block, if she lay at rest there in this much water.
fn Docking.would_float(self, offset: Length, level: Length) -> Bool {
  berth = @ship.berth
  still = Slosh { shift: in_meters(offset) }
  pose = balance.floating_pose(berth.hull, from_meters(still.shift), surface_of(still, level))
  not berth.blocks.any(block => contact.is_touching(berth.hull, pose, block))
}

// Whether holding the valve from now on would lift her. A pump that's going takes a little more
// water as it runs down.
pub fn Docking.can_lift(self) -> Bool {
  touch = @touch else return false
  run_down = from_meters(aground_rate * spin_seconds / 2.0 * @flow * @flow)
  @reserve > 0 and @would_float(touch.offset, @level + @reserve - run_down)
}

// --- Meeting the blocks ---

// She's afloat only if nothing touches a block, and every fitting that's on a block is crushed.
spec fn has_missed_nothing(docking: Docking) -> Bool {
  berth = docking.ship.berth
  if docking.pose() returns pose {
    if docking.touch is none {
      every block in berth.blocks { not contact.is_touching(berth.hull, pose, block) }
    } else {
      every it in berth.hull.fittings {
        docking.damage.fittings.has(it) or not survey.is_on_a_block(berth, pose, it)
      }
    }
  }
}

// She grounds just where the water has carried her, and a fitting is crushed only by a block.
spec fn has_invented_nothing(previous: Docking, now: Docking) -> Bool {
  is_in_place = if previous.touch is none and now.touch is some(touch) {
    touch.offset == from_meters(now.slosh.shift) and touch.surface == now.surface()
  }

  is_in_place
    and if now.pose() returns pose {
      every it in now.damage.fittings {
        previous.damage.fittings.has(it)
          or now.touch?.fitting == it
          or survey.is_on_a_block(now.ship.berth, pose, it)
      }
    }
}

fn Docking.notice_contacts(edit self) {
  claim has_invented_nothing(old self, self)
  claim @level == old @level and identical(@ship, old @ship)
  claim if old @touch is not none { identical(@touch, old @touch) }
  claim every fitting in old @damage.fittings { @damage.fittings.has(fitting) }
  claim has_missed_nothing(self)

  if @touch is none {
    touch = @find_touch() else return
    if touch.fitting is some(first) and not @damage.fittings.has(first) {
      @damage.fittings.push(first)
    }

    @touch = touch
    @touch_count += 1
  }

  @damage.fittings.append(@new_strikes())
}

fn Docking.new_strikes(self) -> List<Fitting> {
  require @touch is not none
  claim every it in result {
    survey.is_on_a_block(@ship.berth, @pose(), it) and @ship.berth.hull.fittings.has(it)
  }

  claim if @pose() returns now {
    every it in @ship.berth.hull.fittings {
      if survey.is_on_a_block(@ship.berth, now, it) { result.has(it) != @damage.fittings.has(it) }
    }
  }

  // Her pose is slow to find, so it's skipped where nothing can be struck.
  berth = @ship.berth
  if @offset().abs() <= berth.leeway or berth.hull.fittings.all(it => @damage.fittings.has(it)) {
    return []
  }

  pose = @pose()
  berth.hull.fittings.filter(
    it => not @damage.fittings.has(it) and survey.is_on_a_block(berth, pose, it)
  )
}

fn Docking.find_touch(self) -> Touch? {
  spec hull = @ship.berth.hull
  spec blocks = @ship.berth.blocks
  claim (result is none) == every block in blocks { not contact.is_touching(hull, @pose(), block) }

  // She's held where she is, by a block that the named part of her really touches.
  claim if result is some(touch) {
    touch.offset == @offset() and 0 <= touch.block_index < blocks.size and match touch.fitting {
      some(part) => hull.fittings.has(part)
        and contact.is_fitting_on(hull, part, @pose(), blocks[touch.block_index])
      none => contact.is_keel_on(hull, @pose(), blocks[touch.block_index])
    }
  }

  (berth, pose) = (@ship.berth, @pose())
  block_index = try berth.blocks.find_where(block => contact.is_touching(berth.hull, pose, block))
  block = berth.blocks[block_index]
  fitting =
    berth.hull.fittings.first_where(it => contact.is_fitting_on(berth.hull, it, pose, block))
  Touch { offset: pose.offset, surface: @surface(), block_index, fitting }
}
