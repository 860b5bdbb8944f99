test "a better verdict is kept, and so is a nearer landing with the same verdict" {
  var book = Logbook()
  book.record(3, Entry { verdict: :safe, offset: -500 })
  book.record(3, Entry { verdict: :blocks_crushed, offset: 100 })
  book.record(3, Entry { verdict: :safe, offset: 600 })
  expect book.best.get(3) == Entry { verdict: :safe, offset: -500 }
  book.record(3, Entry { verdict: :safe, offset: 400 })
  expect book.best.get(3) == Entry { verdict: :safe, offset: 400 }
  book.record(3, Entry { verdict: :textbook, offset: 450 })
  book.record(1, Entry { verdict: :blocks_crushed, offset: 900 })
  expect book.stars() == 4
}

test "the ship that's due is the first without an undamaged docking" {
  var book = Logbook()
  expect book.next_due() == 1
  book.record(1, Entry { verdict: :safe, offset: 0 })
  book.record(2, Entry { verdict: :blocks_crushed, offset: 0 })
  book.record(3, Entry { verdict: :textbook, offset: 0 })
  expect book.next_due() == 2
  for number in 1..=fleet_size { book.record(number, Entry { verdict: :textbook, offset: 0 }) }
  expect book.next_due() == fleet_size
}

test "a saved landing is read just if it's in the dock, and can then be compared with a new one" (
  offset: Int,
  verdict: Verdict,
) {
  found = from_saved(`{"best":[[1,{"verdict":"safe","offset":N}]]}`.replace("N", "{offset}"))
  expect (found is not none) == (-27_000_000 <= offset <= 27_000_000)

  var book = found else return
  book.record(1, Entry { verdict, offset: 0 })
  expect book.stars() == max(verdict.stars, 2)
}
