// The lamp beside the pump, which is green only when it's safe to hold it, even for a player who's
// a little slow to follow.
import ./balance
import ./docking { Docking, step_seconds, steps_per_second }
import ./landings { Landing }
import ./slosh
import ./survey { Verdict }
import ./units { Length, from_meters, millimeter }

// A player may be a quarter of a second late in letting go, and a frame may take another tenth.
const longest_overrun = 0.35

// A burst that runs on after she has turned can widen her swing by this much.
const overrun_stir = 400 * millimeter

// A hold that's offered is tried after each of these delays, which go a little past a quarter of a
// second.
const delays = [0.0, 0.1, 0.2, 0.3]

// The chart has gaps between its places, and so do the delays. So she's kept this far from the
// chart's ground, along the dock and above it.
const side_room = 100 * millimeter
const headroom = 20 * millimeter

const warning_seconds = 5

// What the pump would do now. Once a landing is in view, that matters more than the swing.
pub type Advice =
  | calms
  | stirs
  // A burst could leave her where she'd swing into a block.
  | low
  | lands(Verdict)
  // The dotted line ends in a textbook or a safe landing, but one that leaves no room to be late.
  | too_fine
  // The player is holding for a promised landing, and the dotted line has wavered off it.
  | keep_holding
  // The dotted line ends in a textbook or a safe landing, but something is already crushed.
  | no_worse
  | flooding
  // If nothing is held, a fitting will soon meet a block.
  | warns(can_flood: Bool)
  // How the docking would end if it were pumped dry, and whether the reserve can lift her.
  | aground(verdict: Verdict, can_lift: Bool)

// What the lamp shows to a player who holds nothing. `foretold` is where the dotted line ends.
pub fn Advice.new(docking: Docking, chart: [Landing], foretold: Verdict?) -> Advice {
  Advice.stirs.next(docking, chart, foretold, false)
}

// What the lamp shows next, at a frame or at a change in what's held.
pub fn Advice.next(
  self,
  docking: Docking,
  chart: [Landing],
  foretold: Verdict?,
  is_pumping: Bool,
  is_flooding: Bool = false,
) -> Advice {
  // It names only a landing that the dotted line shows.
  claim if result is :lands(verdict) { foretold == verdict }

  // It stays green for a promise that's been taken up, until she touches or the valve is held.
  spec is_held_to = is_pumping and self is :lands(:textbook) | :keep_holding
  claim (result is :aground(_, _)) == (docking.touch is not none)
  claim if is_held_to and is_open_to_promise(docking, is_flooding) {
    result.is_green() and result is :lands(:textbook) | :keep_holding
  }

  claim if result == :keep_holding { is_held_to }
  claim if is_flooding { not result.is_green() }
  claim is_honest_about_damage(result, docking)

  // Every offer has room to be late, unless the player is already holding for one. A safe landing
  // that's been taken up is named for as long as the dotted line shows it.
  claim if result is :lands(:textbook | :safe) | :no_worse {
    (is_pumping and @is_offer()) or has_room_to_be_late(docking, chart)
  }

  claim if is_pumping and self == :lands(:safe) and is_open_to_promise(docking, is_flooding) {
    (result == :lands(:safe)) == (foretold == :safe)
  }

  // It warns just while she's left to swing into a block, and gives way only to a good landing.
  spec is_left_afloat = docking.touch is none and (is_flooding or not is_pumping)
  claim (result is :warns(_))
    == (is_left_afloat and result is not :lands(:textbook | :safe) and is_in_peril(docking, chart))

  claim if result is :warns(can_flood) {
    not result.is_green() and can_flood == (docking.reserve > 0)
  }

  claim if is_flooding { result is not :lands(_) }

  // Aground, it gives the stars that she'd earn in a dry dock, just where she is.
  claim if result is :aground(verdict, _) {
    berth = docking.ship.berth
    lies = balance.resting_pose(berth, docking.offset(), balance.dry)
    verdict.stars == survey.stars_earned(berth, lies, docking.damage)
  }

  if docking.prospect() is some(found) { return :aground(found.verdict, docking.can_lift()) }

  advice: Advice = if is_flooding {
    :flooding
  } else {
    @on_pumping(docking, chart, foretold, is_pumping)
  }

  if (is_pumping and not is_flooding) or advice is :lands(:textbook | :safe) { return advice }
  if is_in_peril(docking, chart) { :warns(docking.reserve > 0) } else { advice }
}

// An offer that the player has taken up isn't judged again, since she can no longer be late for it.
fn Advice.on_pumping(
  self,
  docking: Docking,
  chart: [Landing],
  foretold: Verdict?,
  is_pumping: Bool,
) -> Advice {
  is_damaged = not docking.damage.is_empty()
  if is_pumping and @is_promise() and not is_damaged {
    return if foretold == :textbook { :lands(:textbook) } else { :keep_holding }
  }

  if foretold is some(:textbook | :safe) {
    is_taken_up = is_pumping and @is_offer()
    if not is_taken_up and not has_room_to_be_late(docking, chart) { return :too_fine }
    if is_damaged { return :no_worse }
  }

  if foretold is some(verdict) { return :lands(verdict) }
  if is_low(docking, chart) { return :low }
  if docking.slosh.is_calmed_by_pump() { :calms } else { :stirs }
}

// Once anything is crushed, it speaks of no textbook or safe landing.
spec fn is_honest_about_damage(advice: Advice, docking: Docking) -> Bool {
  if not docking.damage.fittings.is_empty() or not docking.damage.blocks.is_empty() {
    advice is not :lands(:textbook | :safe) | :keep_holding | :aground(:textbook | :safe, _)
  }
}

// A promise is only made to a ship that's afloat and unharmed, so it can't outlast a touch.
spec fn is_open_to_promise(docking: Docking, is_flooding: Bool) -> Bool {
  docking.touch is none
    and not is_flooding
    and docking.damage.fittings.is_empty()
    and docking.damage.blocks.is_empty()
}

fn Advice.is_offer(self) -> Bool { @is_promise() or self is :lands(:safe) | :no_worse }

fn Advice.is_promise(self) -> Bool { self is :lands(:textbook) | :keep_holding }

pub fn Advice.is_green(self) -> Bool { self == :calms or @is_promise() }

// She may be left there for good, and the wind then brings her back to her natural swing.
fn is_low(docking: Docking, chart: [Landing]) -> Bool {
  swing = from_meters(docking.slosh.swing(docking.depth()))
  reach = max(swing + overrun_stir, docking.ship.natural_swing)
  not is_clear(chart, -reach, reach, docking.level - docking.fall_from_burst(longest_overrun))
}

// Whether a fitting, whole or crushed, would soon meet a block if nothing were held.
fn is_in_peril(docking: Docking, chart: [Landing]) -> Bool {
  // Looking ahead is slow, so it's skipped while she's above all of the chart's ground.
  reach = from_meters(slosh.longest_reach)
  lowest = docking.level - docking.fall_from_burst(longest_overrun)
  if is_clear(chart, -reach, reach, lowest) { return false }

  var trial = copy docking
  for _ in 0..warning_seconds * steps_per_second {
    trial.advance(step_seconds, false)
    touch = trial.touch else continue
    (berth, pose) = (trial.ship.berth, trial.pose())
    if touch.fitting is not none { return true }

    // If her keel touches first, she pivots on it for as long as the pump takes to run down.
    if berth.hull.fittings.any(it => survey.is_on_a_block(berth, pose, it)) { return true }
    if trial.flow == 0.0 { return false }
  }

  false
}

// Whatever a late player does before she holds, it's somewhere between holding and leaving the
// pump.
fn has_room_to_be_late(docking: Docking, chart: [Landing]) -> Bool {
  delays.all(delay => spares_fittings(docking, chart, delay))
}

// A fitting can only meet a block outside the leeway, so she has to be well clear while she's
// there.
fn spares_fittings(docking: Docking, chart: [Landing], delay: F64) -> Bool {
  var trial = copy docking
  trial.advance(delay, false)
  loop {
    offset = trial.offset()
    is_in_leeway = offset.abs() + side_room <= trial.ship.berth.leeway
    if trial.touch is not none { return is_in_leeway }
    if not is_in_leeway and not is_clear(chart, offset, offset, trial.level) { return false }
    trial.advance_afloat(2, true)
  }
}

// Whether she'd float at this level everywhere between two offsets, with room to spare.
fn is_clear(chart: [Landing], from: Length, to: Length, level: Length) -> Bool {
  chart.all(
    it => not (from - side_room <= it.offset <= to + side_room) or it.level + headroom < level
  )
}
