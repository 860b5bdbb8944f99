// A test's browser draws an extra frame after every wait, so no press here falls between two
// frames. The claims on `regrip` and `change_at`, and the one in app.stet, cover a press that does.
import random
import test_tabs { wait }
import ./player { drain, flood_for, gauge, lamp_words, number_in, open_game, pump_for, readouts }
import ./rules/docking { Docking }
import ./rules/fleet { Ship, ShipNumber, fleet_size }
import ./words

with test_tabs

// The readouts no longer change once she's aground and the pump has stopped.
fn after_two_bursts(frame_rate: Int) -> List<Text> {
  tab = open_game("/?ship=3", frame_rate: frame_rate)
  wait(1s)
  pump_for(tab, 2060ms)
  wait(1290ms)
  pump_for(tab, 7130ms)
  wait(1s)
  expect tab.is_visible("On the blocks")
  found = readouts(tab)
  tab.close()
  found
}

test "two bursts of odd lengths ground her alike at 4, 10 and 25 frames a second" {
  set_time_limit(300s)
  expect after_two_bursts(each(10, 4)) == after_two_bursts(25)
}

// The rules know nothing of frames, so their twin is given each hold in one piece.
test "whatever the frames, the page plays each hold for just as long as it was held" {
  set_time_limit(300s)
  frame_rates = each([2], [7], [30], [3, 60, 11, 144, 5])
  var rng = random.new(frame_rates.sum())
  number = ShipNumber(1 + rng.below(fleet_size))
  tab = open_game("/?ship={number}", frame_rate: frame_rates[0])
  wait(rng.below(1000) * 1ms)
  tab.press("r")

  // Some holds are shorter than a frame. She's left once she's aground, with the pump still.
  var twin = Docking(Ship(number)), holds = 0
  while twin.touch is none or twin.flow > 0.0 {
    tab.set_frame_rate(frame_rates[holds % frame_rates.size])
    time = (1 + rng.below(if rng.below(3) == 0 { 80 } else { 1500 })) * 1ms
    is_flooding = holds % 7 == 5
    is_pumping = holds % 3 != 0 and twin.touch is none and not is_flooding
    if is_pumping {
      pump_for(tab, time)
    } else if is_flooding {
      flood_for(tab, time)
    } else {
      wait(time)
    }

    twin.advance(time.float_seconds(), is_pumping, is_flooding: is_flooding)
    holds += 1
  }

  wait(1s)
  expect [gauge(tab, "Position"), gauge(tab, "Water")]
    == [words.position(twin.offset()), words.depth(twin.level)].map(it => it.replace("\u{a0}", " "))
}

test "the docking stands still while the tab is hidden, however briefly" {
  set_time_limit(300s)
  tab = open_game()
  wait(500ms)
  tab.hide()
  wait(each(700ms, 5s))
  tab.show()

  // Half a swing after she came in 2.2 m ahead, she's as far astern.
  wait(1500ms)
  expect gauge(tab, "Position") == "2.20 m astern"
}

test "ship 84's lamp foretells no crush at 75 frames a second, and she earns her two stars" {
  set_time_limit(300s)
  tab = open_game("/?ship=84")
  tab.key_down("space")
  wait(6s)
  tab.set_frame_rate(75)
  var said = Set<Text>()
  while tab.is_visible("Above the blocks") {
    said.add(lamp_words(tab))
    wait(13ms)
  }

  expect said.has("Hold now for a safe landing")
    and not said.keys().any(it => it.starts_with("Holding now") or it.contains("textbook"))
  tab.set_frame_rate(10)
  tab.key_up("space")
  drain(tab)
  expect tab.is_visible("Safely down") and number_in(gauge(tab, "Landed")).is_near(0.51, 0.05)
}

test "she moves in every frame, even with two frames to a step" {
  set_time_limit(300s)
  tab = open_game()
  wait(700ms)
  tab.set_frame_rate(250)
  wait(100ms)

  // She's going 3.3 m a second, which is 13 mm a frame.
  places = List.filled_by(20, _ => {
    wait(4ms)
    number_in(gauge(tab, "Position"))
  })

  expect List.filled_by(19, i => places[i] - places[i + 1]).all(it => 0.005 < it < 0.025)
}
