// The best docking that the player has made of each ship.
import json { Json }
import ./fleet { ShipNumber, fleet_size }
import ./survey { Verdict }
import ./units { Length }

pub data Entry { verdict: Verdict, offset: Length }
pub Entry is Json

pub type Logbook { pub readonly best: Map<ShipNumber, Entry> = Map() }
pub Logbook is Json

pub fn Logbook.new() -> Logbook { Logbook {} }

// More stars are better, and between equals, so is a landing that's nearer the mark.
fn Entry.beats(self, other: Entry) -> Bool {
  if @verdict != other.verdict { return @verdict.stars > other.verdict.stars }
  @offset.abs() < other.offset.abs()
}

pub fn Logbook.record(edit self, ship: ShipNumber, entry: Entry) {
  // The docking counts, no ship ever loses a star, and no other ship's entry changes.
  claim @best.get(ship) is some(kept) and kept.verdict.stars >= entry.verdict.stars
  claim every number, before in old @best {
    @best.get(number) is some(kept) and kept.verdict.stars >= before.verdict.stars
  }

  claim every number, kept in @best {
    (old @best).get(number) == kept or (number == ship and kept == entry)
  }

  if @best.get(ship) is some(before) and not entry.beats(before) { return }
  @best[ship] = entry
}

pub fn Logbook.stars(self) -> Int { @best.values().sum(entry => entry.verdict.stars) }

// The first ship that hasn't yet been docked without damage, or the last if they all have.
pub fn Logbook.next_due(self) -> ShipNumber {
  for number in 1..fleet_size {
    if not (@best.get(number)?.verdict is some(:safe | :textbook)) { return number }
  }

  fleet_size
}
