// Follows the lamp on every ship for 90 seconds. That takes minutes, so the gate leaves it out.
// After changing the lamp, the pump or the swing, run:
//
//     stet build slow/followers.stet && tmp/followers
import parallel
import /site/src/rules/docking { Docking }
import /site/src/rules/fleet { Ship, ShipNumber, fleet_size }
import /site/src/rules/follower { follow }

// At each frame rate she's on time, about a tenth of a second late, or a quarter of a second late.
const followers = [(12, 0), (12, 1), (12, 3), (60, 0), (60, 6), (60, 15)]

fn main() -> u8 {
  numbers = List.filled_by(fleet_size, i => ShipNumber(i + 1))
  var has_failed = false
  for (frame_rate, frames_late) in followers {
    verdicts = parallel.map(numbers, it => follow(Docking(Ship(it)), frame_rate, frames_late))
    wrecked = numbers.filter(it => verdicts[it - 1] == :fitting_crushed)
    afloat = verdicts.count(it => it is none)
    undamaged = verdicts.count(it => it is some(:safe | :textbook))
    Console.print(
      "{frames_late}/{frame_rate} s late: {undamaged} undamaged, {afloat} afloat, fittings crushed on {wrecked}"
    )
    if not wrecked.is_empty() { has_failed = true }
  }

  if has_failed { 1 } else { 0 }
}
