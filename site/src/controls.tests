import test_tabs { BrowserTab, css, wait }
import ./player { flood_for, gauge, is_pumping, number_in, open_game, pump_for, water }

with test_tabs

test "the pump runs while Space is held" {
  set_time_limit(300s)
  tab = open_game()
  expect not is_pumping(tab)
  tab.key_down("space")
  expect is_pumping(tab) and tab.attribute("Hold to pump", "aria-pressed") == "true"
  tab.key_up("space")
  expect not is_pumping(tab) and tab.attribute("Hold to pump", "aria-pressed") == "false"
}

test "Enter works the pump while its button has the focus" {
  set_time_limit(300s)
  tab = open_game()
  tab.focus("Hold to pump")
  tab.key_down("enter")
  expect is_pumping(tab)
  tab.key_up("enter")
  expect not is_pumping(tab)
}

test "the mouse holds the button or the picture, and lets go wherever it has slid to" {
  set_time_limit(300s)
  tab = open_game()
  tab.point_at(css(each("#pump", "#scene")), 100.0, 80.0)
  tab.pointer_down()
  tab.point_at(css(".gauges"), 5.0, 5.0)
  expect is_pumping(tab)
  tab.pointer_up()
  expect not is_pumping(tab)
}

test "the pump runs until the last of several holds is let go" {
  set_time_limit(300s)
  tab = open_game()
  tab.finger_down(css("#pump"), 20.0, 20.0)
  tab.finger_down(css("#scene"), 200.0, 200.0, finger: 2)
  tab.key_down("space")
  tab.finger_up()
  tab.key_up("space")
  expect is_pumping(tab)
  tab.finger_up(finger: 2)
  expect not is_pumping(tab)
}

test "a touch that's interrupted stops the pump" {
  set_time_limit(300s)
  tab = open_game()
  tab.finger_down(css("#pump"), 20.0, 20.0)
  expect is_pumping(tab)
  tab.cancel_touch()
  expect not is_pumping(tab)
}

test "leaving the tab with Space held stops the pump" {
  set_time_limit(300s)
  tab = open_game()
  tab.key_down("space")
  expect is_pumping(tab)
  tab.hide()
  wait(5s)
  tab.show()
  expect not is_pumping(tab)
}

test "a burst of five seconds takes out three meters, and slows the swing" {
  set_time_limit(300s)
  tab = open_game()
  wait(200ms)
  expect (gauge(tab, "Water"), gauge(tab, "One swing takes")) == ("9.50 m", "4.0 s")
  pump_for(tab, 5s)
  wait(500ms)
  expect (gauge(tab, "Water"), gauge(tab, "One swing takes")) == ("6.50 m", "4.8 s")
}

test "the valve overrides the pump, stops at 9.5 m, and has a new reserve for each docking" {
  set_time_limit(300s)
  tab = open_game()
  wait(200ms)
  flood_for(tab, 1s)
  expect water(tab) == "9.50 m, 3.00 m in reserve"
  pump_for(tab, 2s)
  wait(1s)
  expect water(tab) == "8.30 m, 3.00 m in reserve"
  tab.key_down("space")
  flood_for(tab, 1s)
  tab.key_up("space")
  expect water(tab) == "8.80 m, 2.50 m in reserve"
  flood_for(tab, 3s)
  expect water(tab) == "9.50 m, 1.80 m in reserve"
  tab.click("Start over")
  expect water(tab) == "9.50 m, 3.00 m in reserve"
}

// The dock has room for the whole reserve.
fn open_lowered() -> BrowserTab {
  tab = open_game()
  pump_for(tab, 5500ms)
  wait(500ms)
  tab
}

fn is_flooding(tab: BrowserTab) -> Bool {
  before = number_in(gauge(tab, "Water"))
  wait(200ms)
  is_rising = number_in(gauge(tab, "Water")) > before
  expect tab.attribute("Hold to flood", "aria-pressed") == "{is_rising}"
  is_rising
}

test "the valve is held by F, Enter, the mouse or a finger, until the last of them lets go" {
  set_time_limit(300s)
  tab = open_lowered()
  tab.focus("Hold to flood")
  tab.key_down("enter")
  expect is_flooding(tab)
  tab.key_up("enter")
  expect not is_flooding(tab)

  tab.point_at(css("#valve"), 20.0, 20.0)
  tab.pointer_down()
  tab.point_at(css(".gauges"), 5.0, 5.0)
  expect is_flooding(tab)
  tab.pointer_up()
  expect not is_flooding(tab)

  tab.key_down("f")
  tab.finger_down(css("#valve"), 20.0, 20.0)
  tab.key_up("f")
  expect is_flooding(tab)
  tab.cancel_touch()
  expect not is_flooding(tab)
}

test "a pump that's still held starts again when the valve is let go" {
  set_time_limit(300s)
  tab = open_lowered()
  tab.finger_down(css("#pump"), 20.0, 20.0)
  tab.finger_down(css("#valve"), 20.0, 20.0, finger: 2)
  expect is_flooding(tab) and tab.attribute("Hold to pump", "aria-pressed") == "false"
  tab.finger_up(finger: 2)
  expect not is_flooding(tab) and is_pumping(tab)
}

test "leaving the tab or starting over shuts the valve, though F goes on repeating" {
  set_time_limit(300s)
  tab = open_lowered()
  tab.key_down("f")
  expect is_flooding(tab)
  if each(true, false) {
    tab.hide()
    wait(5s)
    tab.show()
  } else {
    tab.press("r")
  }

  tab.key_repeat("f")
  expect tab.attribute("Hold to flood", "aria-pressed") == "false" and not is_flooding(tab)
}

test "F works with Shift, which may be let go first, but Ctrl+F is left to the browser" {
  set_time_limit(300s)
  tab = open_lowered()
  tab.key_down("shift")
  tab.key_down("f")
  tab.key_up("shift")
  expect is_flooding(tab)
  tab.key_up("f")
  expect not is_flooding(tab)
  tab.key_down("control")
  tab.key_down("f")
  expect not is_flooding(tab)
}
