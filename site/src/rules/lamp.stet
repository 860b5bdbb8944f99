// The lamp beside the pump, which is green when it's a good time to hold it.
import ./docking { Docking }
import ./survey { Verdict }

// What the pump would do now. Once a landing is in view, that matters more than the swing.
pub type Advice = calms | stirs | lands(Verdict) | aground

pub fn Advice.new(docking: Docking, foretold: Verdict?) -> Advice {
  if docking.touch is not none { return :aground }
  if foretold is some(verdict) { return :lands(verdict) }
  if docking.slosh.is_calmed_by_pump() { :calms } else { :stirs }
}

pub fn Advice.is_green(self) -> Bool { self is :calms | :lands(:textbook) }
