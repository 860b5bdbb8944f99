// The colors that the pictures, their legends and the lamp share.
import ../rules/survey { Reading, Verdict }
import ../rules/units { Kilograms }

// For captions, and for a lamp that shows no verdict. style.css has it as --faint.
pub const faint: Literal = "#9fb0c0"

pub table of_verdict(verdict: Verdict) -> Literal {
  :textbook        => "#4be39a"
  :safe            => "#5db6e8"
  :blocks_crushed  => "#f5b23d"
  :fitting_crushed => "#f0594a"
}

// A loaded block is green if it's easy enough for a textbook docking, and a crushed one is red.
pub fn of_reading(reading: Reading, rating: Kilograms) -> Literal {
  match reading.state {
    :clear => "#8495a6"
    :loaded => of_verdict(if survey.is_easy(reading.load, rating) { :textbook } else { :safe })
    :crushed => of_verdict(:fitting_crushed)
  }
}
