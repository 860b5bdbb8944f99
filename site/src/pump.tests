import test_tabs { css, wait }
import ./player { gauge, is_pumping, open_game, pump_for }

with test_tabs

test "the pump runs while Space is held" {
  set_time_limit(300s)
  tab = open_game()
  expect not is_pumping(tab)
  tab.key_down("space")
  expect is_pumping(tab) and tab.attribute("Hold to pump", "aria-pressed") == "true"
  tab.key_up("space")
  expect not is_pumping(tab) and tab.attribute("Hold to pump", "aria-pressed") == "false"
}

test "Enter works the pump while its button has the focus" {
  set_time_limit(300s)
  tab = open_game()
  tab.focus("Hold to pump")
  tab.key_down("enter")
  expect is_pumping(tab)
  tab.key_up("enter")
  expect not is_pumping(tab)
}

test "the mouse holds the button or the picture, and lets go wherever it has slid to" {
  set_time_limit(300s)
  tab = open_game()
  tab.point_at(css(each("#pump", "#scene")), 100.0, 80.0)
  tab.pointer_down()
  tab.point_at(css(".gauges"), 5.0, 5.0)
  expect is_pumping(tab)
  tab.pointer_up()
  expect not is_pumping(tab)
}

test "the pump runs until the last of several holds is let go" {
  set_time_limit(300s)
  tab = open_game()
  tab.finger_down(css("#pump"), 20.0, 20.0)
  tab.finger_down(css("#scene"), 200.0, 200.0, finger: 2)
  tab.key_down("space")
  tab.finger_up()
  tab.key_up("space")
  expect is_pumping(tab)
  tab.finger_up(finger: 2)
  expect not is_pumping(tab)
}

test "a touch that's interrupted stops the pump" {
  set_time_limit(300s)
  tab = open_game()
  tab.finger_down(css("#pump"), 20.0, 20.0)
  expect is_pumping(tab)
  tab.cancel_touch()
  expect not is_pumping(tab)
}

test "leaving the tab with Space held stops the pump" {
  set_time_limit(300s)
  tab = open_game()
  tab.key_down("space")
  expect is_pumping(tab)
  tab.hide()
  wait(5s)
  tab.show()
  expect not is_pumping(tab)
}

test "a burst of five seconds takes out three meters, and slows the swing" {
  set_time_limit(300s)
  tab = open_game()
  wait(200ms)
  expect (gauge(tab, "Water"), gauge(tab, "One swing takes")) == ("9.50 m", "4.0 s")
  pump_for(tab, 5s)
  wait(500ms)
  expect (gauge(tab, "Water"), gauge(tab, "One swing takes")) == ("6.50 m", "4.8 s")
}
