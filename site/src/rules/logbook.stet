// The best docking that the player has made of each ship.
import json { Json }
import ./fleet { ShipNumber, fleet_size }
import ./survey { Verdict }
import ./units { Length, meter }

pub data Entry { verdict: Verdict, offset: Length }
pub Entry is Json

pub type Logbook { pub readonly best: Map<ShipNumber, Entry> = Map() }
pub Logbook is Json

pub fn Logbook.new() -> Logbook { Logbook {} }

// Each end of the dock is this far from the mark.
const farthest_landing = 27 * meter

// It's none if the text has been damaged.
pub fn from_saved(text: Str) -> Logbook? {
  book = try json.try_decode<Logbook>(text)
  is_sound = book.best.all((_, entry) => -farthest_landing <= entry.offset <= farthest_landing)
  if is_sound { book } else { none }
}

// More stars are better, and between equals, so is a landing that's nearer the mark.
fn Entry.beats(self, other: Entry) -> Bool {
  if @verdict != other.verdict { return @verdict.stars > other.verdict.stars }
  @offset.abs() < other.offset.abs()
}

pub fn Logbook.record(edit self, ship: ShipNumber, entry: Entry) {
  // The docking counts, no ship ever loses a star, and no other ship's entry changes.
  claim @best.get(ship) is some(kept) and kept.verdict.stars >= entry.verdict.stars
  claim every number, before in old @best {
    @best.get(number) is some(kept) and kept.verdict.stars >= before.verdict.stars
  }

  claim every number, kept in @best {
    (old @best).get(number) == kept or (number == ship and kept == entry)
  }

  // What's kept is the better of the two, and the earlier if neither is better.
  claim if (old @best).get(ship) is some(before) {
    (gain, is_nearer) =
      (entry.verdict.stars - before.verdict.stars, entry.offset.abs() < before.offset.abs())
    @best.get(ship) == if gain > 0 or (gain == 0 and is_nearer) { entry } else { before }
  }

  if @best.get(ship) is some(before) and not entry.beats(before) { return }
  @best[ship] = entry
}

pub fn Logbook.stars(self) -> Int { @best.values().sum(entry => entry.verdict.stars) }

// The first ship that hasn't yet been docked without damage, or the last if they all have.
pub fn Logbook.next_due(self) -> ShipNumber {
  claim every number in 1..result { (@best.get(number)?.verdict.stars else 0) >= 2 }
  claim result == fleet_size or (@best.get(result)?.verdict.stars else 0) < 2

  for number in 1..fleet_size {
    if not (@best.get(number)?.verdict is some(:safe | :textbook)) { return number }
  }

  fleet_size
}
