// The colors that mean something, which the pictures and their legends share.
import ../rules/survey { Verdict }

pub table of_verdict(verdict: Verdict) -> Literal {
  :textbook        => "#4be39a"
  :safe            => "#5db6e8"
  :blocks_crushed  => "#f5b23d"
  :fitting_crushed => "#f0594a"
}
