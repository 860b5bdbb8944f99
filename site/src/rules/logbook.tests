test "a better verdict is kept, and so is a nearer landing with the same verdict" {
  var book = Logbook()
  book.record(3, Entry { verdict: :safe, offset: -500 })
  book.record(3, Entry { verdict: :blocks_crushed, offset: 100 })
  book.record(3, Entry { verdict: :safe, offset: 600 })
  expect book.best.get(3) == Entry { verdict: :safe, offset: -500 }
  book.record(3, Entry { verdict: :safe, offset: 400 })
  expect book.best.get(3) == Entry { verdict: :safe, offset: 400 }
  book.record(3, Entry { verdict: :textbook, offset: 450 })
  book.record(1, Entry { verdict: :blocks_crushed, offset: 900 })
  expect book.stars() == 4
}

test "between equal stars an unflooded docking wins, and only then does the nearer" {
  // These go from worst to best.
  ranked = [
    Entry { verdict: :safe, offset: 0 },
    Entry { verdict: :textbook, offset: -300, is_flooded: true },
    Entry { verdict: :textbook, offset: 100, is_flooded: true },
    Entry { verdict: :textbook, offset: 400 },
    Entry { verdict: :textbook, offset: -200 },
  ]
  (first, second) = (each(0..5), each(0..5))
  var book = Logbook()
  book.record(1, ranked[first])
  book.record(1, ranked[second])
  expect book.best.get(1) == ranked[max(first, second)]
}

test "entries from before the valve are unflooded, and damage to a mark costs only its own entry" {
  old_entry = `[1,{"verdict":"safe","offset":5}]`
  new_entry = `[2,{"verdict":"safe","offset":6,"is_flooded":true}]`
  text = `{"best":[` + [old_entry, new_entry].join(",")
  expected: List<Entry> = [
    Entry { verdict: :safe, offset: 5 },
    Entry { verdict: :safe, offset: 6, is_flooded: true },
  ]
  expect from_saved(text + "]}")?.best.values() == expected

  damaged = text + `,[3,{"verdict":"safe","offset":7,"is_flooded":tr` + each("", "}]]}")
  expect from_saved(damaged) is none and salvage(damaged)?.best.values() == expected
}

test "the ship that's due is the first without an undamaged docking" {
  var book = Logbook()
  expect book.next_due() == 1
  book.record(1, Entry { verdict: :safe, offset: 0 })
  book.record(2, Entry { verdict: :blocks_crushed, offset: 0 })
  book.record(3, Entry { verdict: :textbook, offset: 0 })
  expect book.next_due() == 2
  for number in 1..=fleet_size { book.record(number, Entry { verdict: :textbook, offset: 0 }) }
  expect book.next_due() == fleet_size
}

test "a saved landing is read just if it's in the dock, and can then be compared with a new one" (
  offset: Int,
  verdict: Verdict,
) {
  text = `{"best":[[1,{"verdict":"safe","offset":N}]]}`.replace("N", "{offset}")
  found = salvage(text)
  expect from_saved(text) == found
  expect (found is not none) == (-27_000_000 <= offset <= 27_000_000)

  var book = found else return
  book.record(1, Entry { verdict, offset: 0 })
  expect book.stars() == max(verdict.stars, 2)
}

// A logbook with these results for ships 1, 12 and 123, whose numbers are a slip apart.
fn sample_book(verdicts: (Verdict, Verdict, Verdict)) -> Logbook {
  var book = Logbook()
  book.record(1, Entry { verdict: verdicts.0, offset: 90_000 })
  book.record(12, Entry { verdict: verdicts.1, offset: -431_000, is_flooded: true })
  book.record(123, Entry { verdict: verdicts.2, offset: 0 })
  book
}

test "whatever is done to part of a logbook, each entry that's untouched keeps its stars" (
  verdicts: (Verdict, Verdict, Verdict),
  place: u8,
  length: u8,
  junk: Text,
) {
  book = sample_book(verdicts)
  text = json.encode(book)
  from = Int(place) % text.size
  to = min(from + Int(length), text.size)
  for put_in in [junk[..], "", "[", "]", `"`, "}", "9"] {
    damaged = text[..from] + put_in + text[to..]
    found = salvage(damaged) else Logbook()

    // A logbook that's taken for whole has lost nothing to the reading.
    if from_saved(damaged) is some(whole) { expect whole == found }
    for number, entry in book.best {
      written = json.encode((number, entry))
      if text[..from].contains(written) or text[to..].contains(written) {
        expect (found.best.get(number)?.verdict.stars else -1) >= entry.verdict.stars
      }
    }
  }
}

test "a logbook of every ship reads back whole, and one that's cut short keeps what's left" {
  var book = Logbook()
  for number in 1..=fleet_size {
    book.record(number, Entry { verdict: :safe, offset: -number })
  }

  text = json.encode(book)
  expect from_saved(text) == book and salvage(text) == book

  cut = text[..text.size - 10]
  expect from_saved(cut) is none and salvage(cut)?.stars() == 2 * 499
  expect from_saved(text.replace("best", "bust")) is none
}

test "an entry with a field that the game doesn't know is read, even if that has a bracket" {
  expect salvage(`{"best":[[1,{"verdict":"safe","]":0,"offset":0}]]}`)?.stars() == 2
}
