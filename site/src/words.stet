// How the page puts a docking into words.
import ./rules/berth { Berth }
import ./rules/docking { Docking }
import ./rules/lamp { Advice }
import ./rules/survey { Damage, Reading, Survey, Verdict }
import ./rules/units { Kilograms, Length, in_meters, in_tonnes, millimeter }

// The space between them is one that a line can't break at.
pub fn with_unit(figure: Str, unit: Str) -> Text { "{figure}\u{a0}{unit}" }

pub fn meters(length: Length) -> Text { with_unit(in_meters(length).to_fixed(2), "m") }

pub fn tonnes(weight: Kilograms) -> Text { with_unit(in_tonnes(weight).to_fixed(1), "t") }

pub fn load(weight: Kilograms, rating: Kilograms) -> Text {
  tonnes(rounded(weight, 100, limit: rating))
}

pub fn depth(level: Length) -> Text { meters(rounded(level, 10 * millimeter)) }

// The nearest multiple of `step`, unless that would hide that the amount is over 0 or the limit.
pub fn rounded(amount: Int, step: Int, limit: Int = 0) -> Int {
  require amount >= 0 and step > 0
  claim result % step == 0 and (result - amount).abs() < step

  // Something never reads as nothing, and an amount reads as over the limit just if it is.
  claim (result > 0) == (amount > 0)
  claim if limit % step == 0 { (result > limit) == (amount > limit) }

  nearest = (amount + step / 2) / step * step
  if nearest < amount and (nearest == 0 or nearest == limit) { nearest + step } else { nearest }
}

fn is_on_the_mark(offset: Length) -> Bool { offset.abs() < 5 * millimeter }

// It's rounded away from the mark, so that a landing outside the leeway never reads as just on it.
pub fn distance(offset: Length) -> Text {
  if is_on_the_mark(offset) { return "on the mark" }
  meters(offset.abs().ceil_div(10 * millimeter) * 10 * millimeter)
}

pub fn position(offset: Length) -> Text {
  if is_on_the_mark(offset) { return distance(offset) }
  "{distance(offset)} {if offset > 0 { "ahead" } else { "astern" }}"
}

// What's happening while there's still water in the dock.
pub fn progress(docking: Docking, readings: [Reading]) -> Text {
  touch =
    docking.touch else return "Set her down on the mark. Pump in bursts, while the lamp is green."
  choice = if docking.can_lift() { "Pump dry, or flood to lift her." } else { "Pump the dock dry." }
  if is_seated(readings, touch.offset) { return "She's down fore and aft. {choice}" }

  part = if touch.fitting is some(fitting) { fitting.kind.label } else { "keel" }
  "Her {part} is on block {touch.block_index + 1}, and she pivots there. {choice}"
}

// She has stopped pivoting once there's weight on blocks on both sides of amidships.
fn is_seated(readings: [Reading], offset: Length) -> Bool {
  readings.any(it => it.load > 0 and it.block.at < offset)
    and readings.any(it => it.load > 0 and it.block.at > offset)
}

// It's rounded up, so that a block that's over a limit never reads as just on it.
pub fn percent(load: Kilograms, rating: Kilograms) -> Int {
  claim if rating > 0 {
    (result > 100) == (load > rating) and (result > 80) == (100 * load > 80 * rating)
  }

  (100 * load).ceil_div(rating)
}

pub fn headline(outcome: Survey) -> Text {
  match outcome.verdict {
    :textbook => "A textbook docking"
    :safe => "Safely down"
    :blocks_crushed => "{outcome.count(:crushed).with_noun("block", "blocks")} crushed"
    :fitting_crushed =>
      "Crushed {series(outcome.crushed_fittings.map(fitting => Text(fitting.kind.label)))}"
  }
}

// Damage from an earlier touch is named as such, and the last landing is then judged by itself.
pub fn account(docking: Docking, outcome: Survey) -> Text {
  berth = docking.ship.berth
  if docking.earlier.is_empty() { return explanation(outcome, berth) }

  landing = docking.last_landing()
  judgment = match landing.verdict {
    :textbook | :safe => "This landing did no harm. {heaviest_load(landing, berth)}."
    :blocks_crushed => "She doesn't fit her blocks here. {heaviest_load(landing, berth)}."
    :fitting_crushed => explanation(landing, berth)
  }

  "{earlier_damage(docking.earlier, berth)} {judgment}"
}

fn earlier_damage(damage: Damage, berth: Berth) -> Text {
  var parts =
    berth.hull.fittings.filter(it => damage.fittings.has(it)).map(it => "her {it.kind.label}")
  numbers = damage.blocks.filter_map(it => berth.blocks.find(it)).map(index => "{index + 1}")
  if numbers.size > 0 {
    parts.push("{if numbers.size == 1 { "block" } else { "blocks" }} {series(numbers)}")
  }

  named = series(parts)
  verb = if damage.fittings.size + numbers.size == 1 { "was" } else { "were" }
  "{named[..1].upper_ascii()}{named[1..]} {verb} crushed at an earlier touch."
}

fn heaviest_load(outcome: Survey, berth: Berth) -> Text {
  "The heaviest load is {percent(outcome.peak_load(), berth.rating)}% of a block's rating"
}

fn explanation(outcome: Survey, berth: Berth) -> Text {
  heaviest = heaviest_load(outcome, berth)
  match outcome.verdict {
    :textbook => "She sits easy. {heaviest}."
    :safe => "Nothing broke. {heaviest}, and a textbook docking keeps to {survey.easy_percent}%."
    :blocks_crushed => "Her fittings are whole, but she doesn't fit her blocks here. {heaviest}."
    :fitting_crushed =>
      "Her fittings clear the blocks only within {meters(berth.leeway)} of the mark."
  }
}

// The numbers have to be in rising order.
pub fn clear_blocks(numbers: [Int]) -> Text {
  items = runs_in(numbers).flat_map(items_for)
  "Clear: {if numbers.size == 1 { "block" } else { "blocks" }} {series(items)}."
}

data Run { first: Int, last: Int }

fn runs_in(numbers: [Int]) -> List<Run> {
  var runs = List<Run>()
  for number in numbers {
    if runs.last()?.last == number - 1 {
      runs[runs.size - 1].last = number
    } else {
      runs.push(Run { first: number, last: number })
    }
  }

  runs
}

fn items_for(run: Run) -> List<Text> {
  match run.last - run.first {
    0 => ["{run.first}"]
    1 => ["{run.first}", "{run.last}"]
    else => ["{run.first}–{run.last}"]
  }
}

fn series(names: [Text]) -> Text {
  if names.size < 2 { return names.join("") }
  "{names[..names.size - 1].join(", ")} and {names[names.size - 1]}"
}

pub table legend(verdict: Verdict) -> Str {
  :textbook        => "Textbook"
  :safe            => "Safe"
  :blocks_crushed  => "Crushes blocks"
  :fitting_crushed => "Crushes a fitting"
}

// All that the lamp says, which begins with any damage that's been done.
pub fn lamp(given: Advice, damage: Damage) -> Text {
  if damage.is_empty() { return advice(given) }

  is_struck = not damage.fittings.is_empty()
  already = if is_struck { "She's already damaged" } else { "Her blocks are already damaged" }
  match given {
    // What's been crushed isn't foretold as if it were still to come.
    :aground(verdict, can_lift) if is_struck or verdict == :blocks_crushed =>
      "{already}. {aground(if is_struck { "earn no stars" } else { "earn one star" }, can_lift)}"
    else => "{already}. {advice(given)}"
  }
}

fn aground(ending: Str, can_lift: Bool) -> Text {
  "Pumping dry would {ending}. The reserve {if can_lift { "can" } else { "can't" }} lift her"
}

table ending_of(verdict: Verdict) -> Str {
  :textbook        => "make a textbook docking"
  :safe            => "make a safe docking"
  :blocks_crushed  => "crush blocks"
  :fitting_crushed => "crush a fitting"
}

fn advice(given: Advice) -> Text {
  match given {
    :calms => "Going ahead: a burst calms her"
    :stirs => "Going astern: a burst stirs her up"
    :low => "She's low: judge the rest by the sight"
    :too_fine => "A late hold could crush a fitting"
    :keep_holding => "Keep holding"
    :lands(:textbook) => "Hold now for a textbook landing"
    :lands(:safe) => "Hold now for a safe landing"
    :lands(:blocks_crushed) => "Holding now would crush blocks"
    :lands(:fitting_crushed) => "Holding now would crush a fitting"
    :no_worse => "Holding now would do no more harm"
    :flooding => "The pump is off while the valve is held"
    :warns(true) => "Flood now, or she'll swing into a block"
    :warns(false) => "She's about to swing into a block"
    :aground(verdict, can_lift) => aground(ending_of(verdict), can_lift)
  }
}

expect position(1500 * millimeter) == "1.50\u{a0}m ahead"
expect position(1501 * millimeter) == "1.51\u{a0}m ahead"
expect position(-6 * millimeter) == "0.01\u{a0}m astern"
expect position(-4 * millimeter) == "on the mark"
expect series(["rudder"]) == "rudder"
expect series(["rudder", "dome", "thruster"]) == "rudder, dome and thruster"
expect (percent(32_000, 40_000), percent(32_001, 40_000), percent(0, 40_000)) == (80, 81, 0)
expect tonnes(18_449) == "18.4\u{a0}t"

expect [0, 1, 18_449, 18_450, 36_000, 36_001].map(it => load(it, 36_000))
  == ["0.0\u{a0}t", "0.1\u{a0}t", "18.4\u{a0}t", "18.5\u{a0}t", "36.0\u{a0}t", "36.1\u{a0}t"]
