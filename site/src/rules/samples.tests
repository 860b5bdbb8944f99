// What the rules' tests share: a sample ship, the moves that make up a play, uneven frames, and
// dockings that are partway through.
import random { Rng }
import ./berth { Berth }
import ./docking { Docking }
import ./fleet { Ship, ShipNumber }
import ./hull { Fitting, Hull }
import ./landings
import ./units { Length, meter, millimeter, tonne }

// She has round numbers, for answers that are worked out by hand. Her keel runs from -12 m to 12 m.
// Her rudder is from -14.8 m to -13.2 m, and her sonar dome is from 2.25 m to 3.75 m.
pub fn sample_hull() -> Hull {
  Hull {
    length: 30 * meter,
    draft: 2500 * millimeter,
    trim: 20 * millimeter,
    weight: 300 * tonne,
    fittings: [
      Fitting { kind: :rudder, at: -14 * meter },
      Fitting { kind: :sonar_dome, at: 3 * meter },
    ],
  }
}

pub fn sample_berth() -> Berth { Berth(sample_hull(), meter) }

// What a player does, and for how many tenths of a second.
pub type Move = wait(Int) | pump(Int) | flood(Int) | both(Int)

// Makes these moves at thirty frames a second. `watch` sees the docking before and after each
// frame.
pub fn make_moves(edit run: Docking, moves: [Move], watch: fn(Docking, Docking, Bool)) {
  for move in moves {
    (tenths, is_pumping, is_flooding) = match move {
      :wait(tenths) => (tenths, false, false)
      :pump(tenths) => (tenths, true, false)
      :flood(tenths) => (tenths, false, true)
      :both(tenths) => (tenths, true, true)
    }

    for _ in 0..3 * tenths {
      before = copy run
      run.advance(1.0 / 30.0, is_pumping, is_flooding: is_flooding)
      watch(before, run, is_flooding)
    }
  }
}

// Makes these moves, and then pumps until the dock is dry.
pub fn play_out(edit run: Docking, moves: [Move], watch: fn(Docking, Docking, Bool)) {
  make_moves(edit run, moves, watch)
  while not run.is_dry() { make_moves(edit run, [:pump(1)], watch) }
}

pub fn after(start: Docking, moves: [Move]) -> Docking {
  var run = copy start
  make_moves(edit run, moves, (_, _, _) => {})
  run
}

// Cuts this many milliseconds into frames of uneven length, which it gives in seconds.
pub fn ragged_frames(edit rng: Rng, milliseconds: Int) -> List<F64> {
  var frames = List<F64>(), left = milliseconds
  while left > 0 {
    frame = min(1 + rng.below(if rng.below(4) == 0 { 250 } else { 20 }), left)
    frames.push(F64(frame) / 1000.0)
    left -= frame
  }

  frames
}

// A ship whose player has pumped at all the wrong times until the water was down to `level`, and
// has then waited. She's swinging as far as the mooring lines let her, which random bursts seldom
// do.
pub fn stirred_up(number: ShipNumber, level: Length, tenths_waited: Int) -> Docking {
  var docking = Docking(Ship(number))
  while docking.level > level { docking.advance(0.1, not docking.slosh.is_calmed_by_pump()) }
  for _ in 0..tenths_waited { docking.advance(0.1, false) }
  docking
}

// She's pumped down toward her blocks, or onto them and lifted off, and may have no reserve left.
pub fn near_the_blocks(ship: Ship, edit rng: Rng) -> Docking {
  var run = Docking(ship)
  if rng.below(4) == 0 { run = after(run, [:pump(55), :flood(60)]) }
  run.advance(4.0 * rng.float(), false)
  level = landings.landing_at(ship, 0).level + rng.below(1200) * millimeter
  while run.level > level and run.touch is none { run.advance(0.05, true) }
  while run.touch is not none and run.reserve > 0 { run.advance(0.1, false, is_flooding: true) }
  run
}
