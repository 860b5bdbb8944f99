import test_tabs { css, role, wait }
import ./player { drain, gauge, is_pumping, meters_ahead, open_game, pump_for, ship_shown }

with test_tabs

test "the page opens on the first ship" {
  set_time_limit(300s)
  tab = open_game()
  expect tab.is_visible(role(:img, "The Morning Puffin in the dock, seen from the side"))
  expect tab.is_disabled("Previous ship") and tab.address() == "/"
}

test "there's no ship after the last" {
  set_time_limit(300s)
  tab = open_game("/?ship=500")
  tab.press("n")
  expect ship_shown(tab)[0] == "Ship 500" and tab.is_disabled("Skip to the next ship")
}

test "the last ship's verdict offers only Try again, and N leaves it as it is" {
  set_time_limit(300s)
  tab = open_game("/?ship=500")
  drain(tab)
  expect meters_ahead(gauge(tab, "Landed")).is_near(-2.89, 0.05)
  expect tab.is_visible("Crushed rudder, echo sounder and sonar dome")
  expect tab.texts(css(".choices button")) == ["Try again"]
  before = tab.screen()
  tab.press("n")
  expect tab.screen() == before
}

test "the shortcuts do what the help says" {
  set_time_limit(300s)
  tab = open_game()
  tab.press("?")
  expect tab.is_visible(role(:dialog, "How to play"))
  tab.press("escape")
  tab.press("n")
  tab.press("n")
  tab.press("p")
  expect ship_shown(tab)[0] == "Ship 2"
  pump_for(tab, 1s)
  tab.press("r")
  expect ship_shown(tab)[0] == "Ship 2" and not is_pumping(tab) and gauge(tab, "Water") == "9.50 m"
  tab.press("l")
  expect tab.is_visible(role(:dialog, "Logbook"))
}

test "Space pumps, and doesn't press the button that has the focus" {
  set_time_limit(300s)
  tab = open_game()
  tab.focus("Skip to the next ship")
  pump_for(tab, 1s)
  expect ship_shown(tab)[0] == "Ship 1" and gauge(tab, "Water") != "9.50 m"
}

test "once the verdict is in, Space presses Try again, and doesn't pump" {
  set_time_limit(300s)
  tab = open_game()
  drain(tab)
  tab.focus("Try again")
  tab.press("space")
  expect ship_shown(tab) == ["Ship 1", "Morning Puffin"]
  expect not is_pumping(tab) and gauge(tab, "Water") == "9.50 m"
}

test "a dialog that opens while the pump is held stops it" {
  set_time_limit(300s)
  tab = open_game()
  tab.key_down("space")
  tab.press(each("l", "?"))
  expect not is_pumping(tab)
  tab.press("escape")
  tab.key_repeat("space")
  expect not is_pumping(tab)
}

test "random clicks and keys never break the page" {
  set_time_limit(300s)
  tab = open_game()
  tab.run_random_steps(40)
  wait(200ms)
  expect tab.count(css("canvas")) == 2
}

test "starting over with the pump held doesn't waste the new dock's water" {
  set_time_limit(300s)
  tab = open_game()
  tab.key_down("space")
  expect is_pumping(tab)
  tab.press("r")
  tab.key_repeat("space")
  expect not is_pumping(tab) and gauge(tab, "Water") == "9.50 m"
}
