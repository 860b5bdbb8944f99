import ./rules/docking { step_seconds }
import ./rules/fleet { Ship, ShipNumber }
import ./rules/follower
import ./rules/landings
import ./rules/samples { Move, after }

fn verdict_words(ship: Ship, offset_mm: Int) -> List<Text> {
  outcome = ship.survey_at(offset_mm * millimeter)
  [headline(outcome), explanation(outcome, ship.berth)]
}

test "each verdict is explained by its own loads and contacts" {
  ship = Ship(1)
  for (offset_mm, title) in [
    (0, "A textbook docking"), (-500, "Safely down"), (-1300, "3 blocks crushed"),
  ] {
    share = (F64(ship.survey_at(offset_mm * millimeter).peak_load()) / 360.0).ceil().to_fixed(0)
    said = verdict_words(ship, offset_mm)
    expect said[0] == title
      and said[1].contains("The heaviest load is {share}% of a block's rating")
  }

  expect verdict_words(Ship(12), 900) == [
    "Crushed rudder, echo sounder and thruster",
    "Her fittings clear the blocks only within 0.73\u{a0}m of the mark.",
  ]
}

fn account_after(number: ShipNumber, moves: [Move]) -> Text {
  run = after(after(Docking(Ship(number)), moves), [:pump(120)])
  account(run, run.outcome() else panic("the dock isn't dry"))
}

test "damage from an earlier touch is named, and the last landing is blamed only for its own" {
  expect account_after(1, [:pump(80), :wait(10), :flood(20), :wait(38)])
    .starts_with("Her rudder was crushed at an earlier touch. This landing did no harm.")
  expect account_after(1, [:wait(18), :pump(116), :wait(10), :flood(60)])
    .starts_with("Block 5 was crushed at an earlier touch. ")
  expect account_after(1, [:pump(80), :wait(10), :flood(20), :wait(46)])
    .starts_with("Her rudder was crushed at an earlier touch. She doesn't fit her blocks here.")
  expect account_after(4, [:pump(100), :wait(10), :flood(60), :wait(47)])
    == "Her rudder, her echo sounder and blocks 4 and 12 were crushed at an earlier touch. Her fittings clear the blocks only within 1.29\u{a0}m of the mark."
}

test "flooding that didn't lift her, or that came before any damage, leaves the words alone" {
  expect account_after(1, [:wait(18), :pump(130), :wait(10), :flood(80)])
    .starts_with("Her fittings are whole, but she doesn't fit her blocks here.")
  expect account_after(1, [:wait(18), :pump(90), :wait(10), :flood(20)])
    .starts_with("She sits easy.")
}

test "the lamp and the sight's legend name each verdict for what it is" {
  expect Verdict.all.map(it => "{it.stars} {legend(it)}: {advice(:lands(it))}") == [
    "0 Crushes a fitting: Holding now would crush a fitting",
    "1 Crushes blocks: Holding now would crush blocks",
    "2 Safe: Hold now for a safe landing",
    "3 Textbook: Hold now for a textbook landing",
  ]
}

fn lamp_after(moves: [Move]) -> Text {
  run = after(Docking(Ship(1)), moves)
  lamp(follower.glance(run, landings.chart(run.ship)), run.damage_shown(run.readings()))
}

test "aground, the lamp says how it would end, whether she can be lifted, and what's damaged" {
  expect lamp_after([:wait(16), :pump(90)])
    == "Pumping dry would make a textbook docking. The reserve can lift her"
  expect lamp_after([:wait(18), :pump(90), :wait(10)])
    == "Pumping dry would crush blocks. The reserve can lift her"
  expect lamp_after([:wait(18), :pump(130), :wait(10)])
    == "Her blocks are already damaged. Pumping dry would earn one star. The reserve can't lift her"
  expect lamp_after([:pump(80), :wait(10)])
    == "She's already damaged. Pumping dry would earn no stars. The reserve can lift her"
  expect Verdict.all.map(
    it => advice(:aground(it, false)).cut('.').0.replace("Pumping dry would ", "")
  ) == ["crush a fitting", "crush blocks", "make a safe docking", "make a textbook docking"]
}

test "the lamp speaks of damage from the very step in which a block is shown crushed" {
  var run = after(Docking(Ship(1)), [:wait(18), :pump(90)])
  while run.readings().all(it => it.state != :crushed) {
    expect run.damage_shown(run.readings()).is_empty()
    run.advance(step_seconds, true)
  }

  expect lamp(follower.glance(run, []), run.damage_shown(run.readings()))
    .starts_with("Her blocks are already damaged. ")
}

test "afloat again, the lamp offers a textbook landing only if nothing was crushed" {
  expect lamp_after([:wait(18), :pump(90), :wait(10), :flood(20)])
    == "Hold now for a textbook landing"
  expect lamp_after([:wait(18), :pump(116), :wait(10), :flood(60), :wait(6)])
    == "Her blocks are already damaged. Holding now would do no more harm"
  expect lamp_after([:pump(80), :wait(10), :flood(60), :wait(10)])
    == "She's already damaged. Going ahead: a burst calms her"
}

test "the status names the fitting that she's held by, until there's weight on both her ends" {
  var run = Docking(Ship(1)), said = Set<Text>()
  run.advance(0.7, false)
  while not run.is_dry() {
    now = progress(run, run.readings())
    is_forward_loaded = run.readings().any(it => it.load > 0 and it.block.at > run.offset())
    expect now.starts_with("She's down") == is_forward_loaded
    said.add(now)
    run.advance(0.1, true)
  }

  expect said.keys() == [
    "Set her down on the mark. Pump in bursts, while the lamp is green.",
    "Her rudder is on block 3, and she pivots there. Pump dry, or flood to lift her.",
    "She's down fore and aft. Pump dry, or flood to lift her.",
    "She's down fore and aft. Pump the dock dry.",
  ]
}

test "the logbook gives every landing as the gauge did, but for its direction" (offset: i32) {
  for it in [Int(offset), Int(offset) % (20 * millimeter)] {
    expect distance(it) == position(it).replace(" ahead", "").replace(" astern", "")
  }
}

test clear_blocks {
  [7]                                => "Clear: block 7."
  [7, 8]                             => "Clear: blocks 7 and 8."
  [7, 8, 9]                          => "Clear: blocks 7–9."
  [7, 9, 11]                         => "Clear: blocks 7, 9 and 11."
  [1, 2, 3, 9, 10]                   => "Clear: blocks 1–3, 9 and 10."
  [1, 2, 20, 21, 22, 23, 24]         => "Clear: blocks 1, 2 and 20–24."
  [1, 6, 7, 8, 16, 18, 19, 20]       => "Clear: blocks 1, 6–8, 16 and 18–20."
  [1, 6, 16, 17, 19, 20, 21, 22, 23] => "Clear: blocks 1, 6, 16, 17 and 19–23."
}

// Three or more in a run make a range. That's worked out here from each number's neighbors.
fn plainly_listed(numbers: [Int]) -> Text {
  var text = ""
  for n in numbers {
    if numbers.has(n - 1) and numbers.has(n + 1) { continue }
    ends_a_range = numbers.has(n - 1) and numbers.has(n - 2)
    text.add(if text.is_empty() { "{n}" } else if ends_a_range { "–{n}" } else { ", {n}" })
  }

  (front, back) = text.cut_last(',')
  if back is some(last) { "{front} and{last}" } else { text }
}

test "any choice among a dozen blocks is listed as the plain rule says" {
  for chosen in 1..4096 {
    numbers = List.filled_by(12, i => i + 1).filter(n => (chosen >> (n - 1)) & 1 == 1)
    noun = if numbers.size > 1 { "blocks" } else { "block" }
    expect clear_blocks(numbers) == "Clear: {noun} {plainly_listed(numbers)}."
  }
}
