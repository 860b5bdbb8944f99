import test_tabs { css, role, wait }
import ./player {
  Ear, calm_first_ship, drain, drop_first_ship_late, flood_for, is_pumping, land_first_ship_twice,
  open_game, pump_for,
}

import ./rules/docking { Docking }
import ./rules/fleet { Ship, ShipNumber }

with test_tabs, Speaker = Ear {}

test "the sound stays off after a reload, and the pump works either way" {
  set_time_limit(300s)
  tab = open_game()
  tab.click("Turn the sound off")
  tab.reload()
  tab.key_down("space")
  expect tab.is_visible("Turn the sound on") and is_pumping(tab)
  tab.press("m")
  expect tab.is_visible("Turn the sound off") and is_pumping(tab)
}

test "the pump is heard just while the sound is on" {
  set_time_limit(300s)
  tab = open_game()
  tab.key_down("space")
  expect is_pumping(tab) and Speaker.play.calls.size > 0
  tab.press("m")
  heard = Speaker.play.calls.size
  expect is_pumping(tab) and Speaker.play.calls.size == heard
}

// Only a crunch has a sawtooth in it, and just one of its tones starts at once.
fn crunches() -> Int {
  Speaker.play.calls.count(call => call.args.tone.wave == :sawtooth and call.args.tone.delay == 0.0)
}

test "the second ship's rudder and echo sounder each crunch, and so do two of her blocks" {
  set_time_limit(300s)
  tab = open_game("/?ship=2")
  tab.key_down("space")
  var moments = List<Int>()
  for tenth in 1..=150 {
    wait(100ms)
    for _ in moments.size..crunches() { moments.push(tenth) }
  }

  expect tab.is_visible("Crushed rudder and echo sounder")
  expect tab.is_visible("10 loaded, 6 clear, 2 crushed")

  // The rudder strikes at 7.8 s, and the echo sounder at 8.1 s. The blocks give way later.
  expect moments == [78, 81, 94, 113]
}

// Ship 12 loses three fittings in turn, and ship 15 two in one frame. Ship 137 loses one in the
// same frame as a block, and ship 33 loses nothing.
test "in every frame, there's a crunch for each fitting that's crushed, and one if any blocks are" {
  set_time_limit(300s)
  number = ShipNumber(each(12, 15, 137, 33))
  tab = open_game("/?ship={number}")
  tab.key_down("space")
  var twin = Docking(Ship(number)), blocks = 0, block_crunches = 0
  while not twin.is_dry() {
    wait(100ms)
    twin.advance(0.1, true)
    blocks_now = twin.readings().count(it => it.state == :crushed)
    if blocks_now > blocks { block_crunches += 1 }
    blocks = blocks_now
    expect crunches() == twin.damage.fittings.size + block_crunches
  }
}

test "a textbook docking makes no crunch" {
  set_time_limit(300s)
  tab = open_game()
  calm_first_ship(tab)
  drain(tab)
  expect tab.is_visible("A textbook docking") and Speaker.play.calls.size > 0 and crunches() == 0
}

fn thuds() -> Int {
  Speaker.play.calls.count(call => call.args.tone.wave == :sine and call.args.tone.to == 35.0)
}

test "a ship that's lifted off and landed again thuds twice, and makes no crunch" {
  set_time_limit(300s)
  tab = open_game()
  land_first_ship_twice(tab)
  expect tab.is_visible("A textbook docking") and (thuds(), crunches()) == (2, 0)
}

test "a block doesn't crunch again when it's overloaded again, or a rudder when it strikes again" {
  set_time_limit(300s)
  tab = open_game()
  drop_first_ship_late(tab, 11600ms)
  flood_for(tab, 2s)
  drain(tab)
  expect tab.is_visible("1 block crushed") and (thuds(), crunches()) == (1, 1)

  tab.click("Try again")
  pump_for(tab, 8s)
  wait(1s)
  flood_for(tab, 800ms)
  pump_for(tab, 700ms)
  expect tab.has_text(role(:status), "Her rudder is on block") and (thuds(), crunches()) == (3, 2)
}

// Only a bubble rises in pitch.
fn bubbles() -> Int {
  Speaker.play.calls.count(call => call.args.tone.to > call.args.tone.from)
}

test "water is heard just while it's coming in" {
  set_time_limit(300s)
  tab = open_game()
  flood_for(tab, 1s)
  pump_for(tab, 6s)
  wait(500ms)
  expect bubbles() == 0
  tab.key_down("f")
  for _ in 0..30 {
    heard = bubbles()
    wait(200ms)
    expect bubbles() > heard
  }

  // The reserve is spent.
  all_heard = bubbles()
  wait(1s)
  expect bubbles() == all_heard
}

// The pitches of the bell's notes, which are the only tones that last over 0.8 s.
fn bell_notes() -> List<F64> {
  Speaker.play.calls.filter(call => call.args.tone.seconds > 0.8).map(call => call.args.tone.from)
}

test "the bell rings a rising note for each star, and two stars or three lead on to the next ship" {
  set_time_limit(300s)
  (pause, stars) = each((1600ms, 3), (1700ms, 2), (1800ms, 1), (0ms, 0))
  tab = open_game()
  wait(pause)
  drain(tab)
  expect tab.attribute(css("#verdict .stars"), "aria-label") == "{stars} of 3 stars"
  expect if stars == 0 {
    bell_notes() == [147.0]
  } else {
    bell_notes() == [523.25, 659.25, 783.99][..stars]
  }

  expect tab.texts(css(".choices .primary")) == [if stars >= 2 { "Next ship" } else { "Try again" }]
}
