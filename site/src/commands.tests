import test_tabs { becomes_true, role, wait }
import ./player { Ear, drain, gauge, is_aground, number_in, open_game, pump_for, readouts, water }
import ./speaker { Speaker }

with test_tabs, Speaker = Ear {}

test "a low ship comes to no harm while the player reads the help or the logbook" {
  set_time_limit(300s)
  tab = open_game()
  wait(2s)
  for (burst, pause) in [(2s, 2200ms), (2200ms, 2400ms), (2400ms, 2400ms), (1100ms, 300ms)] {
    pump_for(tab, burst)
    wait(pause)
  }

  before = readouts(tab)
  expect number_in(gauge(tab, "Water")).is_near(4.9, 0.05) and tab.is_visible("Above the blocks")
  tab.press(each("?", "l"))
  wait(40s)
  expect readouts(tab) == before
  tab.press("escape")
  expect readouts(tab) == before

  // She's only a moment further on.
  position = number_in(gauge(tab, "Position"))
  wait(200ms)
  expect readouts(tab) != before and number_in(gauge(tab, "Position")).is_near(position, 0.2)
  expect tab.is_visible("Above the blocks")
}

test "the pump doesn't run on behind the logbook, and the dock can be pumped dry afterwards" {
  set_time_limit(300s)
  tab = open_game()
  tab.key_down("space")
  expect becomes_true(20s, () => is_aground(tab))
  depth = gauge(tab, "Water")
  tab.press("l")
  wait(10s)
  expect gauge(tab, "Water") == depth and tab.stored(:local, "logbook") is none
  tab.press("escape")
  tab.key_up("space")
  drain(tab)
  expect tab.stored(:local, "logbook") is not none
}

test "the logbook shuts the valve, which stays shut until it's pressed again" {
  set_time_limit(300s)
  tab = open_game()
  pump_for(tab, 4s)
  wait(1s)
  expect water(tab) == "7.10 m, 3.00 m in reserve"
  tab.key_down("f")
  wait(1s)
  tab.press("l")
  heard = Speaker.play.calls.size
  wait(10s)
  expect water(tab) == "7.60 m, 2.50 m in reserve" and Speaker.hush.calls.size == 1

  tab.press("escape")
  tab.key_repeat("f")
  wait(1s)
  expect water(tab) == "7.60 m, 2.50 m in reserve" and Speaker.play.calls.size == heard
  tab.key_up("f")
  tab.key_down("f")
  wait(1s)
  expect water(tab) == "8.10 m, 2.00 m in reserve"
}

test "whenever a dialog opens, and whatever keys are pressed in it, all is still and silent" {
  set_time_limit(300s)

  // With the pump held, she's afloat, about to strike, pivoting, nearly dry, and just dry.
  tab = open_game("/?ship=2")
  tab.key_down("space")
  wait(each(2s, 7500ms, 8500ms, 13s, 14s))
  tab.press(each("?", "l"))
  expect Speaker.hush.calls.size == 1
  before = (readouts(tab), Speaker.play.calls.size)
  tab.key_up("space")
  for key in ["r", "n", "p"] {
    tab.press(key)
    wait(500ms)
    expect (readouts(tab), Speaker.play.calls.size) == before
  }

  expect tab.is_visible(role(:dialog))
}

test "Back doesn't change the ship behind a dialog, but closes it" {
  set_time_limit(300s)
  tab = open_game("/?ship=3")
  drain(tab)
  tab.click("see each one")
  tab.click("Next ship")
  tab.press(each("?", "l"))
  tab.back()
  expect tab.is_visible("Ship 3") and not tab.is_visible(role(:dialog))
}
