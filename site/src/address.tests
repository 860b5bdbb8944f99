import random
import test_tabs { css }
import ./player { drain, gauge, open_game, pump_for, ship_shown }

with test_tabs

test "the arrows bring in another ship with a full dock, and the address names her" {
  set_time_limit(300s)
  tab = open_game()
  pump_for(tab, 1s)
  tab.click("Skip to the next ship")
  expect ship_shown(tab) == ["Ship 2", "Silver Star"] and gauge(tab, "Water") == "9.50 m"
  expect tab.address() == "/?ship=2"
  tab.reload()
  expect ship_shown(tab) == ["Ship 2", "Silver Star"]
  tab.click("Previous ship")
  expect ship_shown(tab) == ["Ship 1", "Morning Puffin"]
}

test "going back to an earlier ship's address brings her in again" {
  set_time_limit(300s)
  tab = open_game("/?ship=3")
  drain(tab)
  tab.click("see each one")
  tab.click("Next ship")
  tab.back()
  expect tab.address() == "/?ship=3" and ship_shown(tab) == ["Ship 3", "Northern Marigold"]
  tab.forward()
  expect tab.address() == "/?ship=4" and ship_shown(tab) == ["Ship 4", "Patient Otter"]
}

type Step = next | previous | back_or_forward | reload

test "however the player moves about, the address names the ship that's in the dock" {
  set_time_limit(300s)

  // This leaves two entries in the tab's history, with the page at the later one.
  tab = open_game("/?ship=3")
  drain(tab)
  tab.click("see each one")
  var is_at_latest = true, rng = random.new(1)
  drawn = List.filled_by(60, _ => Step.all[rng.below(Step.all.size)])
  for step in List.filled(2, Step.back_or_forward) + drawn {
    (before, had_verdict) = (ship_shown(tab), tab.is_visible("Block by block"))
    match step {
      :next => tab.press("n")
      :previous => tab.press("p")
      :reload => tab.reload()
      :back_or_forward => {
        if is_at_latest { tab.back() } else { tab.forward() }
        is_at_latest = not is_at_latest

        // A move to the same ship's address doesn't cost her docking.
        if ship_shown(tab) == before { expect tab.is_visible("Block by block") == had_verdict }
      }
    }

    expect ship_shown(tab)[0] == tab.address().cut('#').0.replace("/?ship=", "Ship ")
  }
}

test "a link to a later ship gives the same ship in a browser as in the fleet's tests" {
  set_time_limit(300s)
  tab = open_game("/?ship=137")
  expect tab.texts(css(".panel hgroup > *")) == ["Quiet Lass", "508 t coaster · 0.94 m of leeway"]
}

test "a link to a ship that doesn't exist opens the first" {
  set_time_limit(300s)
  tab = open_game("/?ship={each("0", "501", "-3", "seven", "")}")
  expect ship_shown(tab) == ["Ship 1", "Morning Puffin"]
}
