// The best docking that the player has made of each ship.
import json { Json }
import ./fleet { ShipNumber, fleet_size }
import ./survey { Verdict }
import ./units { Length, meter }

// An entry that was saved before there was a valve is unflooded.
pub data Entry { verdict: Verdict, offset: Length, is_flooded: Bool = false }
pub Entry is Json

pub type Logbook { pub readonly best: Map<ShipNumber, Entry> = Map() }
pub Logbook is Json

pub fn Logbook.new() -> Logbook { Logbook {} }

// Each end of the dock is this far from the mark.
const farthest_landing = 27 * meter

fn Entry.is_in_dock(self) -> Bool { -farthest_landing <= @offset <= farthest_landing }

// It's none if any of the text has been damaged.
pub fn from_saved(text: Str) -> Logbook? {
  book = try json.try_decode<Logbook>(text)

  // If the list's own name is damaged, the text decodes as an empty logbook.
  document = json.parse(text) catch _ { return none }
  if document.at("best").as_list() is none { return none }
  if book.best.all((_, entry) => entry.is_in_dock()) { book } else { none }
}

// Every entry that can be read, or none if there isn't one. The text may no longer be JSON, so this
// tries whatever is between each pair of brackets. A ship that's listed twice keeps the better.
pub fn salvage(text: Str) -> Logbook? {
  var book = from_saved(text) else Logbook()
  var opened = List<Int>()
  for at, byte in text.bytes {
    if byte == '[' { opened.push(at) }
    if byte != ']' { continue }
    from = opened.pop() else continue
    (ship, entry) = json.try_decode<(ShipNumber, Entry)>(text[from..at + 1]) else continue
    if entry.is_in_dock() { book.record(ship, entry) }
  }

  if book.best.is_empty() { none } else { book }
}

// More stars are better. Between equals, so is an unflooded docking, and only then a nearer one.
fn Entry.beats(self, other: Entry) -> Bool {
  if @verdict != other.verdict { return @verdict.stars > other.verdict.stars }
  if @is_flooded != other.is_flooded { return other.is_flooded }
  @offset.abs() < other.offset.abs()
}

pub fn Logbook.record(edit self, ship: ShipNumber, entry: Entry) {
  // The docking counts, no ship ever loses a star, and no other ship's entry changes.
  claim @best.get(ship) is some(kept) and kept.verdict.stars >= entry.verdict.stars
  claim every number, before in old @best {
    @best.get(number) is some(kept) and kept.verdict.stars >= before.verdict.stars
  }

  claim every number, kept in @best {
    (old @best).get(number) == kept or (number == ship and kept == entry)
  }

  // What's kept is the better of the two, and the earlier if neither is better.
  claim if (old @best).get(ship) is some(before) {
    gain = entry.verdict.stars - before.verdict.stars
    is_drier = before.is_flooded and not entry.is_flooded
    is_nearer = before.is_flooded == entry.is_flooded and entry.offset.abs() < before.offset.abs()
    @best.get(ship)
      == if gain > 0 or (gain == 0 and (is_drier or is_nearer)) { entry } else { before }
  }

  if @best.get(ship) is some(before) and not entry.beats(before) { return }
  @best[ship] = entry
}

pub fn Logbook.stars(self) -> Int { @best.values().sum(entry => entry.verdict.stars) }

// The first ship that hasn't yet been docked without damage, or the last if they all have.
pub fn Logbook.next_due(self) -> ShipNumber {
  claim every number in 1..result { (@best.get(number)?.verdict.stars else 0) >= 2 }
  claim result == fleet_size or (@best.get(result)?.verdict.stars else 0) < 2

  for number in 1..fleet_size {
    if not (@best.get(number)?.verdict is some(:safe | :textbook)) { return number }
  }

  fleet_size
}
