// The lamp beside the pump, which is green only when it's safe to hold it, even for a player who's
// a little slow to follow.
//
// - An *offer* says that holding now would make a textbook landing or a safe one, or would do a
//   damaged ship no more harm. It's made only if there's room to be late for it.
// - A *promise* is the offer of a textbook landing, and is the only offer that's green.
// - An offer is *taken up* while the pump is held for it. The player can no longer be late, so it
//   isn't tried for that again.
// - The lamp is *held to* a promise that's taken up. It stays green wherever the dotted line ends,
//   until the pump is let go, she touches or the valve is held.
import ./balance
import ./docking { Docking, step_seconds, steps_per_second }
import ./landings { Landing }
import ./slosh
import ./survey { Verdict }
import ./units { Length, from_meters, millimeter }

// A player may be a quarter of a second late in letting go, and a frame may take another tenth.
const longest_overrun = 0.35

// A burst that runs on after she has turned can widen her swing by this much.
const overrun_stir = 400 * millimeter

// A hold that's offered is tried after each of these delays, which go a little past a quarter of a
// second.
const delays = [0.0, 0.1, 0.2, 0.3]

// The chart has gaps between its places, and so do the delays. So she's kept this far from the
// chart's ground, along the dock and above it.
const side_room = 100 * millimeter
const headroom = 20 * millimeter

const warning_seconds = 5

// What the pump would do now. Once a landing is in view, that matters more than the swing.
pub type Advice =
  | calms
  | stirs
  // A burst could leave her where she'd swing into a block.
  | low
  | lands(Verdict)
  // The dotted line ends in a textbook or a safe landing, but one that leaves no room to be late.
  | too_fine
  // The lamp is held to a promise, but the dotted line doesn't end in a textbook landing. The press
  // came after the frame that made the promise, and she had moved meanwhile.
  | keep_holding
  // The dotted line ends in a textbook or a safe landing, but something is already crushed.
  | no_worse
  | flooding
  // If nothing is held, a fitting will soon meet a block.
  | warns(can_flood: Bool)
  // How the docking would end if it were pumped dry, and whether the reserve can lift her.
  | aground(verdict: Verdict, can_lift: Bool)

// What the lamp shows to a player who holds nothing, which doesn't depend on what it last showed.
// `foretold` is where the dotted line ends.
pub fn Advice.new(docking: Docking, chart: [Landing], foretold: Verdict?) -> Advice {
  if docking.prospect() is some(found) { return :aground(found.verdict, docking.can_lift()) }

  advice = what_the_pump_would_do(docking, chart, foretold)
  if advice is :lands(:textbook | :safe) { advice } else { warning(docking, chart) else advice }
}

// What the lamp shows next, at a frame or at a change in what's held.
pub fn Advice.next(
  self,
  docking: Docking,
  chart: [Landing],
  foretold: Verdict?,
  is_pumping: Bool,
  is_flooding: Bool = false,
) -> Advice {
  // With nothing held it's a new Advice, so the claims below cover `Advice.new` too.
  claim if not is_pumping and not is_flooding { result == Advice(docking, chart, foretold) }

  // It names only a landing that the dotted line shows, and no good one once anything is crushed.
  claim if result is :lands(verdict) { foretold == verdict }
  claim is_honest_about_damage(result, docking)

  // Every offer has room to be late, unless one has been taken up.
  claim if result is :lands(:textbook | :safe) | :no_worse {
    (is_pumping and @is_offer()) or has_room_to_be_late(docking, chart)
  }

  // A safe landing that's been taken up is named for as long as the dotted line shows it.
  claim if is_pumping and self == :lands(:safe) and is_open_to_promise(docking, is_flooding) {
    (result == :lands(:safe)) == (foretold == :safe)
  }

  // It stays green for a promise that it's held to, and says to keep holding for nothing else.
  spec is_held_to = is_pumping and self is :lands(:textbook) | :keep_holding
  claim if is_held_to and is_open_to_promise(docking, is_flooding) {
    result.is_green() and result is :lands(:textbook) | :keep_holding
  }

  claim if result == :keep_holding { is_held_to }

  // While the valve is held, it isn't green and names no landing.
  claim if is_flooding { not result.is_green() }
  claim if is_flooding { result is not :lands(_) }

  // It warns just while she's left to swing into a block, and gives way only to a good landing.
  spec is_left_afloat = docking.touch is none and (is_flooding or not is_pumping)
  claim (result is :warns(_))
    == (is_left_afloat and result is not :lands(:textbook | :safe) and is_in_peril(docking, chart))

  claim if result is :warns(can_flood) {
    not result.is_green() and can_flood == (docking.reserve > 0)
  }

  // Just while she's aground, it gives the stars that she'd earn in a dry dock, where she is.
  claim (result is :aground(_, _)) == (docking.touch is not none)
  claim if result is :aground(verdict, _) {
    berth = docking.ship.berth
    lies = balance.resting_pose(berth, docking.offset(), balance.dry)
    verdict.stars == survey.stars_earned(berth, lies, docking.damage)
  }

  // What's held makes no difference once she's aground.
  if docking.touch is not none or not (is_pumping or is_flooding) {
    return Advice(docking, chart, foretold)
  }

  if is_flooding { return warning(docking, chart) else :flooding }
  if @is_promise() and docking.damage.is_empty() {
    return if foretold == :textbook { :lands(:textbook) } else { :keep_holding }
  }

  what_the_pump_would_do(docking, chart, foretold, is_taken_up: @is_offer())
}

// It's for a floating ship, whether or not the pump is held.
fn what_the_pump_would_do(
  docking: Docking,
  chart: [Landing],
  foretold: Verdict?,
  is_taken_up: Bool = false,
) -> Advice {
  if foretold is some(:textbook | :safe) {
    if not is_taken_up and not has_room_to_be_late(docking, chart) { return :too_fine }
    if not docking.damage.is_empty() { return :no_worse }
  }

  if foretold is some(verdict) { return :lands(verdict) }
  if is_low(docking, chart) { return :low }
  if docking.slosh.is_calmed_by_pump() { :calms } else { :stirs }
}

fn warning(docking: Docking, chart: [Landing]) -> Advice? {
  if is_in_peril(docking, chart) { some(:warns(docking.reserve > 0)) } else { none }
}

// Once anything is crushed, it speaks of no textbook or safe landing.
spec fn is_honest_about_damage(advice: Advice, docking: Docking) -> Bool {
  if not docking.damage.fittings.is_empty() or not docking.damage.blocks.is_empty() {
    advice is not :lands(:textbook | :safe) | :keep_holding | :aground(:textbook | :safe, _)
  }
}

// A promise is only made to a ship that's afloat and unharmed, so it can't outlast a touch.
spec fn is_open_to_promise(docking: Docking, is_flooding: Bool) -> Bool {
  docking.touch is none
    and not is_flooding
    and docking.damage.fittings.is_empty()
    and docking.damage.blocks.is_empty()
}

fn Advice.is_offer(self) -> Bool { @is_promise() or self is :lands(:safe) | :no_worse }

fn Advice.is_promise(self) -> Bool { self is :lands(:textbook) | :keep_holding }

pub fn Advice.is_green(self) -> Bool { self == :calms or @is_promise() }

// She may be left there for good, and the wind then brings her back to her natural swing.
fn is_low(docking: Docking, chart: [Landing]) -> Bool {
  swing = from_meters(docking.slosh.swing(docking.depth()))
  reach = max(swing + overrun_stir, docking.ship.natural_swing)
  not is_clear(chart, -reach, reach, docking.level - docking.fall_from_burst(longest_overrun))
}

// Whether a fitting, whole or crushed, would soon meet a block if nothing were held.
fn is_in_peril(docking: Docking, chart: [Landing]) -> Bool {
  // Looking ahead is slow, so it's skipped while she'd stay above all of the chart's ground. The
  // pump only has to run down here. An overrun takes more water than that, so it's a safe bound.
  reach = from_meters(slosh.longest_reach)
  lowest = docking.level - docking.fall_from_burst(longest_overrun)
  if is_clear(chart, -reach, reach, lowest) { return false }

  var trial = copy docking
  for _ in 0..warning_seconds * steps_per_second {
    trial.advance(step_seconds, false)
    touch = trial.touch else continue
    (berth, pose) = (trial.ship.berth, trial.pose())
    if touch.fitting is not none { return true }

    // If her keel touches first, she pivots on it for as long as the pump takes to run down.
    if berth.hull.fittings.any(it => survey.is_on_a_block(berth, pose, it)) { return true }
    if trial.flow == 0.0 { return false }
  }

  false
}

// Whatever a late player does before she holds, it's somewhere between holding and leaving the
// pump.
fn has_room_to_be_late(docking: Docking, chart: [Landing]) -> Bool {
  delays.all(delay => spares_fittings(docking, chart, delay))
}

// A fitting can only meet a block outside the leeway, so she has to be well clear while she's
// there.
fn spares_fittings(docking: Docking, chart: [Landing], delay: F64) -> Bool {
  var trial = copy docking
  trial.advance(delay, false)
  loop {
    offset = trial.offset()
    is_in_leeway = offset.abs() + side_room <= trial.ship.berth.leeway
    if trial.touch is not none { return is_in_leeway }
    if not is_in_leeway and not is_clear(chart, offset, offset, trial.level) { return false }
    trial.advance_afloat(2, true)
  }
}

// Whether she'd float at this level everywhere between two offsets, with room to spare.
fn is_clear(chart: [Landing], from: Length, to: Length, level: Length) -> Bool {
  chart.all(
    it => not (from - side_room <= it.offset <= to + side_room) or it.level + headroom < level
  )
}
