// How the page puts a docking into words.
import ./rules/docking { Docking }
import ./rules/survey { Reading, Verdict }
import ./rules/units { Kilograms, Length, in_meters, in_tonnes, millimeter }

pub fn meters(length: Length) -> Text { "{in_meters(length).to_fixed(2)} m" }

pub fn tonnes(weight: Kilograms) -> Text { "{in_tonnes(weight).to_fixed(1)} t" }

pub fn position(offset: Length) -> Text {
  if offset.abs() < 5 * millimeter { return "on the mark" }
  "{meters(offset.abs())} {if offset > 0 { "ahead" } else { "astern" }}"
}

// What's happening while there's still water in the dock.
pub fn progress(docking: Docking, readings: [Reading]) -> Text {
  touch = docking.touch else return "Afloat. Calm her with short bursts, then drop her on the mark."
  if is_seated(readings, touch.offset) { return "She's down fore and aft. Pump the dock dry." }

  part = if touch.fitting is some(fitting) { fitting.kind.label } else { "keel" }
  "Her {part} is on block {touch.block_index + 1}, and she pivots there. Keep pumping."
}

// She has stopped pivoting once there's weight on blocks on both sides of amidships.
fn is_seated(readings: [Reading], offset: Length) -> Bool {
  readings.any(it => it.load > 0 and it.block.at < offset)
    and readings.any(it => it.load > 0 and it.block.at > offset)
}

pub table legend(verdict: Verdict) -> Str {
  :textbook        => "Textbook"
  :safe            => "Safe"
  :blocks_crushed  => "Crushes blocks"
  :fitting_crushed => "Crushes a fitting"
}

// What the pump would do now. Once a landing is in view, that matters more than the swing.
pub type Advice = calms | stirs | lands(Verdict) | aground

pub fn Advice.new(docking: Docking, foretold: Verdict?) -> Advice {
  if docking.touch is not none { return :aground }
  if foretold is some(verdict) { return :lands(verdict) }
  if docking.slosh.is_calmed_by_pump() { :calms } else { :stirs }
}

pub fn Advice.sentence(self) -> Str {
  match self {
    :calms => "Going ahead: a burst calms her"
    :stirs => "Going astern: a burst stirs her up"
    :lands(:textbook) => "Hold now for a textbook landing"
    :lands(:safe) => "Hold now for a safe landing"
    :lands(:blocks_crushed) => "Holding now would crush blocks"
    :lands(:fitting_crushed) => "Holding now would crush a fitting"
    :aground => "Aground: she can't move now"
  }
}

expect position(1234 * millimeter) == "1.23 m ahead"
expect position(-6 * millimeter) == "0.01 m astern"
expect position(-4 * millimeter) == "on the mark"
expect tonnes(18_449) == "18.4 t"
