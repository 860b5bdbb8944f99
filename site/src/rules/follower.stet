// A simulated player who follows the lamp. The page leaves her out, and she isn't in a .tests file
// because slow/followers.stet uses her too.
import ./docking { Docking }
import ./lamp { Advice }
import ./landings { Landing }
import ./survey { Verdict }

// What the lamp shows to someone who holds nothing.
pub fn glance(run: Docking, chart: [Landing]) -> Advice {
  Advice(run, chart, landings.forecast(run).verdict)
}

// Plays one frame, as the page does.
pub fn play_frame(
  edit run: Docking,
  edit advice: Advice,
  chart: [Landing],
  seconds: F64,
  is_held: Bool,
) {
  run.advance(seconds, is_held)
  advice = advice.next(run, chart, landings.forecast(run).verdict, is_held)
}

// A player who pumps just while the lamp is green, and holds to the end once it promises a textbook
// landing. There's no verdict if she's still afloat after `seconds`.
pub fn follow(start: Docking, frame_rate: Int, frames_late: Int, seconds: Int = 90) -> Verdict? {
  var run = copy start, is_promised = false, holds = List.filled(frames_late, false)
  chart = landings.chart(run.ship)
  var advice = glance(run, chart)
  for frame in 0..seconds * frame_rate {
    if run.touch is not none { break }
    is_promised = is_promised or advice == :lands(:textbook)
    holds.push(is_promised or advice.is_green())
    play_frame(edit run, edit advice, chart, 1.0 / F64(frame_rate), holds[frame])
  }

  if run.touch is none { return none }
  while not run.is_dry() { run.advance(0.1, true) }
  run.outcome()?.verdict
}
