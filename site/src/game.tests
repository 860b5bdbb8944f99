import test_tabs { BrowserTab, css, wait }
import ./player { open_game, pump_for }

with test_tabs

// How the docking has gone, which no longer changes once she's aground and the pump has stopped.
fn readouts(tab: BrowserTab) -> List<Text> { tab.texts(css(".gauges dd, #reserve, .controls p")) }

fn after_two_bursts(frame_rate: Int) -> List<Text> {
  tab = open_game("/?ship=3", frame_rate: frame_rate)
  wait(1s)
  pump_for(tab, 2060ms)
  wait(1290ms)
  pump_for(tab, 7130ms)
  wait(1s)
  expect tab.is_visible("On the blocks")
  found = readouts(tab)
  tab.close()
  found
}

test "two bursts that begin and end between frames ground her alike at 4, 10 and 25 frames a second" {
  set_time_limit(300s)
  expect after_two_bursts(each(10, 4)) == after_two_bursts(25)
}
