import random
import test_tabs { BrowserTab, css, role, wait }
import ./player { drain, gauge, is_pumping, meters_ahead, open_game, pump_for }

with test_tabs

fn ship_shown(tab: BrowserTab) -> List<Text> { tab.texts(css(".ship-number, .panel hgroup h2")) }

test "the page opens on the first ship" {
  set_time_limit(300s)
  tab = open_game()
  expect tab.is_visible(role(:img, "The Morning Puffin in the dock, seen from the side"))
  expect tab.is_disabled("Previous ship") and tab.address() == "/"
}

test "the arrows bring in another ship with a full dock, and the address names her" {
  set_time_limit(300s)
  tab = open_game()
  pump_for(tab, 1s)
  tab.click("Skip to the next ship")
  expect ship_shown(tab) == ["Ship 2", "Silver Star"] and gauge(tab, "Water") == "9.50 m"
  expect tab.address() == "/?ship=2"
  tab.reload()
  expect ship_shown(tab) == ["Ship 2", "Silver Star"]
  tab.click("Previous ship")
  expect ship_shown(tab) == ["Ship 1", "Morning Puffin"]
}

test "going back to an earlier ship's address brings her in again" {
  set_time_limit(300s)
  tab = open_game("/?ship=3")
  drain(tab)
  tab.click("see each one")
  tab.click("Next ship")
  tab.back()
  expect tab.address() == "/?ship=3" and ship_shown(tab) == ["Ship 3", "Northern Marigold"]
  tab.forward()
  expect tab.address() == "/?ship=4" and ship_shown(tab) == ["Ship 4", "Patient Otter"]
}

type Move = next | previous | back_or_forward | reload

test "however the player moves about, the address names the ship that's in the dock" {
  set_time_limit(300s)

  // This leaves two entries in the tab's history, with the page at the later one.
  tab = open_game("/?ship=3")
  drain(tab)
  tab.click("see each one")
  var is_at_latest = true, rng = random.new(1)
  drawn = List.filled_by(60, _ => Move.all[rng.below(Move.all.size)])
  for move in List.filled(2, Move.back_or_forward) + drawn {
    (before, had_verdict) = (ship_shown(tab), tab.is_visible("Block by block"))
    match move {
      :next => tab.press("n")
      :previous => tab.press("p")
      :reload => tab.reload()
      :back_or_forward => {
        if is_at_latest { tab.back() } else { tab.forward() }
        is_at_latest = not is_at_latest

        // A move to the same ship's address doesn't cost her docking.
        if ship_shown(tab) == before { expect tab.is_visible("Block by block") == had_verdict }
      }
    }

    expect ship_shown(tab)[0] == tab.address().cut('#').0.replace("/?ship=", "Ship ")
  }
}

test "a link to a later ship gives the same ship in a browser as in the fleet's tests" {
  set_time_limit(300s)
  tab = open_game("/?ship=137")
  expect tab.texts(css(".panel hgroup > *")) == ["Quiet Lass", "508 t coaster · 0.94 m of leeway"]
}

test "a link to a ship that doesn't exist opens the first" {
  set_time_limit(300s)
  tab = open_game("/?ship={each("0", "501", "-3", "seven", "")}")
  expect ship_shown(tab) == ["Ship 1", "Morning Puffin"]
}

test "there's no ship after the last" {
  set_time_limit(300s)
  tab = open_game("/?ship=500")
  tab.press("n")
  expect ship_shown(tab)[0] == "Ship 500" and tab.is_disabled("Skip to the next ship")
}

test "the last ship's verdict offers only Try again, and N leaves it as it is" {
  set_time_limit(300s)
  tab = open_game("/?ship=500")
  drain(tab)
  expect meters_ahead(gauge(tab, "Landed")).is_near(-2.89, 0.05)
  expect tab.is_visible("Crushed rudder, echo sounder and sonar dome")
  expect tab.texts(css(".choices button")) == ["Try again"]
  before = tab.screen()
  tab.press("n")
  expect tab.screen() == before
}

test "the shortcuts do what the help says" {
  set_time_limit(300s)
  tab = open_game()
  tab.press("?")
  expect tab.is_visible(role(:dialog, "How to play"))
  tab.press("escape")
  tab.press("n")
  tab.press("n")
  tab.press("p")
  expect ship_shown(tab)[0] == "Ship 2"
  pump_for(tab, 1s)
  tab.press("r")
  expect ship_shown(tab)[0] == "Ship 2" and not is_pumping(tab) and gauge(tab, "Water") == "9.50 m"
  tab.press("l")
  expect tab.is_visible(role(:dialog, "Logbook"))
}

test "Space pumps, and doesn't press the button that has the focus" {
  set_time_limit(300s)
  tab = open_game()
  tab.focus("Skip to the next ship")
  pump_for(tab, 1s)
  expect ship_shown(tab)[0] == "Ship 1" and gauge(tab, "Water") != "9.50 m"
}

test "once the verdict is in, Space presses Try again, and doesn't pump" {
  set_time_limit(300s)
  tab = open_game()
  drain(tab)
  tab.focus("Try again")
  tab.press("space")
  expect ship_shown(tab) == ["Ship 1", "Morning Puffin"]
  expect not is_pumping(tab) and gauge(tab, "Water") == "9.50 m"
}

test "a dialog that opens while the pump is held stops it" {
  set_time_limit(300s)
  tab = open_game()
  tab.key_down("space")
  tab.press(each("l", "?"))
  expect not is_pumping(tab)
  tab.press("escape")
  tab.key_repeat("space")
  expect not is_pumping(tab)
}

test "random clicks and keys never break the page" {
  set_time_limit(300s)
  tab = open_game()
  tab.run_random_steps(40)
  wait(200ms)
  expect tab.count(css("canvas")) == 2
}

test "starting over with the pump held doesn't waste the new dock's water" {
  set_time_limit(300s)
  tab = open_game()
  tab.key_down("space")
  expect is_pumping(tab)
  tab.press("r")
  tab.key_repeat("space")
  expect not is_pumping(tab) and gauge(tab, "Water") == "9.50 m"
}
