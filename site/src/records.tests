import test_tabs { BrowserTab, becomes_true, css, in_row, role, wait }
import ./player {
  calm_first_ship, crush_first_rudder, drain, gauge, land_first_ship_twice, open_game, pump_for,
}

with test_tabs

test "an empty logbook says how to fill it, and an unfinished docking isn't written down" {
  set_time_limit(300s)
  tab = open_game()
  pump_for(tab, 2s)
  tab.click("Start over")
  tab.click("Logbook")
  expect tab.has_text(role(:dialog), "There's nothing here yet.")
    and not tab.is_visible(css(".damage"))
  tab.click("Any ship")
  expect not tab.is_visible(role(:dialog)) and tab.address().starts_with("/?ship=")
}

test "the logbook keeps the best docking, and the next visit goes on to the next ship" {
  set_time_limit(300s)
  tab = open_game()
  calm_first_ship(tab)
  drain(tab)
  landed = gauge(tab, "Landed")
  tab.click("Try again")
  crush_first_rudder(tab)
  expect tab.is_visible("Crushed rudder")

  tab.reload()
  expect tab.is_visible("Ship 2") and not tab.is_visible(css(".best"))
  tab.click("Logbook")
  expect tab.is_visible("3 stars from 1 ship. Choose one to dock her again.")
  cells = tab.texts(css("dialog tbody tr > *"))
  expect cells[..2] == ["1", "Morning Puffin"] and landed.starts_with(cells[3])
  tab.click("Morning Puffin")
  expect tab.is_visible("Ship 1")
    and tab.attribute(css(".best .stars"), "aria-label") == "3 of 3 stars"
}

test "the logbook lists each ship's own result, in order" {
  set_time_limit(300s)
  tab = open_game()
  tab.store(
    :local,
    "logbook",
    `{"best":[[12,{"verdict":"safe","offset":-431000}],[2,{"verdict":"blocks_crushed","offset":1200000}]]}`,
  )
  tab.click("Logbook")
  expect tab.texts(css("dialog tbody tr > :not(:nth-child(3))"))
    == ["2", "Silver Star", "1.20 m", "12", "Island Rose", "0.44 m"]
  expect tab.is_visible(in_row("Island Rose", role(:img, "2 of 3 stars")))
  expect tab.is_visible("3 stars from 2 ships. Choose one to dock her again.")
}

test "a landing that's 3 mm off is on the mark in the logbook too" {
  set_time_limit(300s)
  tab = open_game()
  tab.store(
    :local,
    "logbook",
    `{"best":[[1,{"verdict":"textbook","offset":3000}],[2,{"verdict":"textbook","offset":6000}]]}`,
  )
  tab.click("Logbook")
  expect tab.texts(css("dialog tbody tr > :last-child")) == ["on the mark", "0.01 m"]
}

// The stars, the mark and the distance in the logbook's only row, after a reload.
fn first_entry(tab: BrowserTab) -> List<Text> {
  tab.reload()
  tab.click("Logbook")
  stars = tab.attribute(css("dialog .stars"), "aria-label") else panic("there are no stars")
  cells = tab.texts(css("dialog .flooded, dialog tbody tr > :last-child"))
  tab.click("Morning Puffin")
  [stars] + cells
}

test "a flooded docking beats fewer stars, and loses to an unflooded one that's further off" {
  set_time_limit(300s)
  tab = open_game("/?ship=1")
  tab.store(:local, "logbook", `{"best":[[1,{"verdict":"safe","offset":430000}]]}`)
  expect first_entry(tab) == ["2 of 3 stars", "0.43 m"]
  land_first_ship_twice(tab)
  expect tab.is_visible("A textbook docking") and tab.is_visible(css("#verdict .flooded"))

  // She's 21 mm ahead, and a distance is rounded away from the mark.
  expect first_entry(tab) == ["3 of 3 stars", "flooded", "0.03 m"]

  wait(1600ms)
  drain(tab)
  expect first_entry(tab) == ["3 of 3 stars", "0.05 m"]
  land_first_ship_twice(tab)
  expect gauge(tab, "Landed") == "0.03 m ahead"
  expect first_entry(tab) == ["3 of 3 stars", "0.05 m"]
}

test "two tabs that dock at the same time each add their own ship, and keep the rest" {
  set_time_limit(300s)
  (first, second) = (open_game("/?ship=12"), open_game("/?ship=3"))
  first.store(:local, "logbook", `{"best":[[7,{"verdict":"textbook","offset":90000}]]}`)
  for tab in [first, second] { tab.key_down("space") }
  expect becomes_true(20s, () => [first, second].all(tab => tab.is_visible("Block by block")))
  for tab in [first, second] { tab.key_up("space") }

  landed = [second, first].map(tab => Text(gauge(tab, "Landed").cut_last(' ').0))
  for tab in [first, second] {
    tab.click("Logbook")
    expect tab.texts(css("dialog tbody tr > :first-child")) == ["3", "7", "12"]
    expect tab.texts(css("dialog tbody tr > :last-child")) == [landed[0], "0.09 m", landed[1]]
    expect tab.is_visible("3 stars from 3 ships. Choose one to dock her again.")
  }
}

const damage_notice = "Part of this logbook couldn't be read, and has been left out."

test "a damaged entry costs no other ship her stars, and is reported until the next result" {
  set_time_limit(300s)
  tab = open_game()
  entries = [
    `[1,{"verdict":"textbook","offset":90000}]`,
    `[2,{"verdict":"safe","offset":-431000}]`,
    `[900,{"verdict":"safe","offset":0}]`,
    `[3,{"verdict":"safe","offset":100000000}]`,
  ]
  tab.store(:local, "logbook", `{"best":[ENTRIES]}`.replace("ENTRIES", entries.join(",")))
  tab.reload()
  expect tab.is_visible("Ship 3")
  tab.click("Logbook")
  expect tab.texts(css("dialog tbody tr > :first-child")) == ["1", "2"]
  expect tab.is_visible("5 stars from 2 ships. Choose one to dock her again.")
  expect tab.is_visible(damage_notice)

  tab.press("escape")
  drain(tab)
  if each(true, false) { tab.reload() }
  tab.click("Logbook")
  expect tab.texts(css("dialog tbody tr > :first-child")) == ["1", "2", "3"]
  expect tab.is_visible("5 stars from 3 ships. Choose one to dock her again.")
  expect not tab.is_visible(damage_notice)
}

test "a result that isn't the ship's best also ends the notice of damage" {
  set_time_limit(300s)
  tab = open_game("/?ship=1")
  tab.store(:local, "logbook", `{"best":[[1,{"verdict":"textbook","offset":90000}],[2,{"verd`)
  tab.click("Logbook")
  expect tab.is_visible(damage_notice)
  tab.press("escape")
  crush_first_rudder(tab)
  tab.click("Logbook")
  expect tab.is_visible("3 stars from 1 ship. Choose one to dock her again.")
  expect not tab.is_visible(damage_notice)
  expect tab.stored(:local, "logbook.unread")?.ends_with(`[2,{"verd`) == true
}

test "a logbook that can't be read doesn't stop the game" {
  set_time_limit(300s)
  tab = open_game()
  tab.store(:local, "logbook", `{"best":[[900,{"verdict":"safe","offset":0}]]}`)
  tab.reload()
  expect tab.is_visible("Ship 1") and gauge(tab, "Water") == "9.50 m"
  tab.click("Logbook")
  expect tab.is_visible(
    "Your saved logbook couldn't be read, so your next docking starts a new one."
  )
}

test "a logbook with a landing that's nowhere near the dock counts as one that can't be read" {
  set_time_limit(300s)
  tab = open_game()
  tab.store(:local, "logbook", `{"best":[[1,{"verdict":"safe","offset":-9223372036854775808}]]}`)
  tab.click("Logbook")
  expect tab.has_text(role(:dialog), "There's nothing here yet.")
}
