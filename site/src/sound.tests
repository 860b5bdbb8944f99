import test_tabs
import ./player { Ear, is_pumping, open_game }

with test_tabs, Speaker = Ear {}

test "the sound stays off after a reload, and the pump works either way" {
  set_time_limit(300s)
  tab = open_game()
  tab.click("Turn the sound off")
  tab.reload()
  tab.key_down("space")
  expect tab.is_visible("Turn the sound on") and is_pumping(tab)
  tab.press("m")
  expect tab.is_visible("Turn the sound off") and is_pumping(tab)
}

test "the pump is heard just while the sound is on" {
  set_time_limit(300s)
  tab = open_game()
  tab.key_down("space")
  expect is_pumping(tab) and Speaker.play.calls.size > 0
  tab.press("m")
  heard = Speaker.play.calls.size
  expect is_pumping(tab) and Speaker.play.calls.size == heard
}
