import random
import test_tabs { BoundingBox, BrowserTab, css, role, wait }
import ./player {
  drain, drop_first_ship_late, flood_for, gauge, is_pumping, number_in, open_game, pump_for,
}

with test_tabs

fn ship_shown(tab: BrowserTab) -> List<Text> { tab.texts(css(".ship-number, .panel hgroup h2")) }

test "the page opens on the first ship" {
  set_time_limit(300s)
  tab = open_game()
  expect tab.is_visible(role(:img, "The Morning Puffin in the dock, seen from the side"))
  expect tab.is_disabled("Previous ship") and tab.address() == "/"
}

test "the arrows bring in another ship with a full dock, and the address names her" {
  set_time_limit(300s)
  tab = open_game()
  pump_for(tab, 1s)
  tab.click("Skip to the next ship")
  expect ship_shown(tab) == ["Ship 2", "Silver Star"] and gauge(tab, "Water") == "9.50 m"
  expect tab.address() == "/?ship=2"
  tab.reload()
  expect ship_shown(tab) == ["Ship 2", "Silver Star"]
  tab.click("Previous ship")
  expect ship_shown(tab) == ["Ship 1", "Morning Puffin"]
}

test "going back to an earlier ship's address brings her in again" {
  set_time_limit(300s)
  tab = open_game("/?ship=3")
  drain(tab)
  tab.click("see each one")
  tab.click("Next ship")
  tab.back()
  expect tab.address() == "/?ship=3" and ship_shown(tab) == ["Ship 3", "Northern Marigold"]
  tab.forward()
  expect tab.address() == "/?ship=4" and ship_shown(tab) == ["Ship 4", "Patient Otter"]
}

type Move = next | previous | back_or_forward | reload

test "however the player moves about, the address names the ship that's in the dock" {
  set_time_limit(300s)

  // This leaves two entries in the tab's history, with the page at the later one.
  tab = open_game("/?ship=3")
  drain(tab)
  tab.click("see each one")
  var is_at_latest = true, rng = random.new(1)
  drawn = List.filled_by(60, _ => Move.all[rng.below(Move.all.size)])
  for move in List.filled(2, Move.back_or_forward) + drawn {
    (before, had_verdict) = (ship_shown(tab), tab.is_visible("Block by block"))
    match move {
      :next => tab.press("n")
      :previous => tab.press("p")
      :reload => tab.reload()
      :back_or_forward => {
        if is_at_latest { tab.back() } else { tab.forward() }
        is_at_latest = not is_at_latest

        // A move to the same ship's address doesn't cost her docking.
        if ship_shown(tab) == before { expect tab.is_visible("Block by block") == had_verdict }
      }
    }

    expect ship_shown(tab)[0] == tab.address().cut('#').0.replace("/?ship=", "Ship ")
  }
}

test "a link to a later ship gives the same ship in a browser as in the fleet's tests" {
  set_time_limit(300s)
  tab = open_game("/?ship=137")
  expect tab.texts(css(".panel hgroup > *")) == ["Quiet Lass", "508 t coaster · 0.94 m of leeway"]
}

test "a link to a ship that doesn't exist opens the first" {
  set_time_limit(300s)
  tab = open_game("/?ship={each("0", "501", "-3", "seven", "")}")
  expect ship_shown(tab) == ["Ship 1", "Morning Puffin"]
}

test "there's no ship after the last" {
  set_time_limit(300s)
  tab = open_game("/?ship=500")
  tab.press("n")
  expect ship_shown(tab)[0] == "Ship 500" and tab.is_disabled("Skip to the next ship")
}

test "the shortcuts do what the help says" {
  set_time_limit(300s)
  tab = open_game()
  tab.press("?")
  expect tab.is_visible(role(:dialog, "How to play"))
  tab.press("escape")
  tab.press("n")
  tab.press("n")
  tab.press("p")
  expect ship_shown(tab)[0] == "Ship 2"
  pump_for(tab, 1s)
  tab.press("r")
  expect ship_shown(tab)[0] == "Ship 2" and not is_pumping(tab) and gauge(tab, "Water") == "9.50 m"
  tab.press("l")
  expect tab.is_visible(role(:dialog, "Logbook"))
}

test "Space pumps, and doesn't press the button that has the focus" {
  set_time_limit(300s)
  tab = open_game()
  tab.focus("Skip to the next ship")
  pump_for(tab, 1s)
  expect ship_shown(tab)[0] == "Ship 1" and gauge(tab, "Water") != "9.50 m"
}

test "a dialog that opens while the pump is held stops it" {
  set_time_limit(300s)
  tab = open_game()
  tab.key_down("space")
  tab.press(each("l", "?"))
  expect not is_pumping(tab)
  tab.press("escape")
  tab.key_repeat("space")
  expect not is_pumping(tab)
}

test "random clicks and keys never break the page" {
  set_time_limit(300s)
  tab = open_game()
  tab.run_random_steps(40)
  wait(200ms)
  expect tab.count(css("canvas")) == 2
}

test "on a phone, the dock, the sight and the pump are on the screen together" {
  set_time_limit(300s)
  tab = open_game()
  (width, height) = each((360, 640), (390, 760), (844, 390))
  tab.resize(width, height)
  expect not tab.overflows_horizontally(css("html"))
  for part in ["#scene", "#sight", "#pump"] {
    box = tab.bounding_box(css(part))
    expect box.height >= 60.0 and box.y + box.height <= F64(height)
  }
}

test "a phone that's held sideways gives her name, the depth of water and where she landed" {
  set_time_limit(300s)
  tab = open_game("/?ship=153")
  tab.resize(844, 390)
  expect tab.is_visible("Humble Selkie") and gauge(tab, "Water") == "9.50 m"
  drain(tab)
  expect tab.is_visible("Humble Selkie") and gauge(tab, "Landed").ends_with("m astern")
  expect number_in(gauge(tab, "Landed")).is_near(2.9, 0.1)
}

// The sizes of window at which some of these parts are hidden, out of reach, or cover each other. A
// window that's wider than it's tall has to show them without scrolling.
fn misfits(tab: BrowserTab, parts: Str, count: Int) -> List<(Int, Int)> {
  sizes: List<(Int, Int)> = [
    (320, 568), (390, 760), (768, 1024), (640, 360), (667, 375), (740, 360), (844, 390), (932, 430),
    (568, 320), (1280, 500), (1024, 640), (1920, 1080),
  ]
  sizes.filter(((width, height)) => {
    tab.resize(width, height)
    boxes = tab.bounding_boxes(css(parts)).filter(it => it.width > 0.0)
    is_in_view = boxes.all(
      it => it.x + it.width <= F64(width) and (width < height or it.y + it.height <= F64(height))
    )
    is_apart = boxes.all(a => boxes.count(b => do_overlap(a, b)) == 1)
    boxes.size != count or not is_in_view or not is_apart or tab.overflows_horizontally(css("html"))
  })
}

fn do_overlap(a: BoundingBox, b: BoundingBox) -> Bool {
  min(a.x + a.width, b.x + b.width) - max(a.x, b.x) > 1.0
    and min(a.y + a.height, b.y + b.height) - max(a.y, b.y) > 1.0
}

test "no window hides her name, a gauge or a control, before or after the verdict" {
  set_time_limit(300s)
  tab = open_game("/?ship=153")
  always_there = "#scene, #sight, .panel hgroup h2, .gauges dd"
  expect misfits(tab, "{always_there}, #pump, #valve, .advice", 10) == []
  tab.resize(844, 390)
  drain(tab)
  expect misfits(tab, "{always_there}, #verdict, .choices button", 9) == []
}

// From a small phone up, and on each side of the widths at which the layout changes.
fn playable_sizes() -> List<(Int, Int)> {
  var sizes: List<(Int, Int)> = [(844, 390), (640, 360), (667, 375), (568, 320)]
  for width in [320, 360, 575, 576, 700, 959, 960, 1280] {
    for height in [568, 620, 680, 760] { sizes.push((width, height)) }
  }

  sizes
}

// Where the two buttons are at each size, all of which have to show everything that's played with.
fn places_of_buttons(tab: BrowserTab) -> List<BoundingBox> {
  var places = List<BoundingBox>(), unfit = List<(Int, Int)>()
  for (width, height) in playable_sizes() {
    tab.resize(width, height)
    boxes =
      ["#pump", "#valve", "#reserve", ".advice", "#sight"].map(it => tab.bounding_box(css(it)))
    (pump, valve, reserve) = (boxes[0], boxes[1], boxes[2])
    is_in_view = boxes.all(
      it => it.y >= 0.0 and it.x + it.width <= F64(width) and it.y + it.height <= F64(height)
    )
    is_usable = pump.width > 1.15 * valve.width and valve.height >= 44.0 and boxes[4].height >= 60.0
    if not (is_in_view and is_usable and reserve.width <= valve.width) {
      unfit.push((width, height))
    }

    places.extend([pump, valve])
  }

  expect unfit == []
  places
}

test "both buttons, the reserve, the lamp and the sight show unscrolled, and stay where they are" {
  set_time_limit(300s)
  tab = open_game()
  at_first = places_of_buttons(tab)

  // These make the longest words that the lamp has, and then the longest prompt.
  tab.click("Start over")
  drop_first_ship_late(tab, 13s)
  expect tab.has_text(css(".advice"), "The reserve can't lift her")
  expect places_of_buttons(tab) == at_first
  tab.visit("/?ship=12")
  pump_for(tab, 7500ms)
  wait(500ms)
  expect tab.has_text(role(:status), "she pivots there. Pump dry, or flood to lift her.")
  expect places_of_buttons(tab) == at_first
}

test "a verdict that names a lot of earlier damage fits every window too" {
  set_time_limit(300s)
  tab = open_game("/?ship=12")
  pump_for(tab, 9500ms)
  flood_for(tab, 6s)
  drain(tab)
  expect tab.has_text(css("#verdict"), "were crushed at an earlier touch")
  parts = "#scene, #sight, .panel hgroup h2, .gauges dd, #verdict, .choices button"
  expect misfits(tab, parts, 9) == []
}

test "starting over with the pump held doesn't waste the new dock's water" {
  set_time_limit(300s)
  tab = open_game()
  tab.key_down("space")
  expect is_pumping(tab)
  tab.press("r")
  tab.key_repeat("space")
  expect not is_pumping(tab) and gauge(tab, "Water") == "9.50 m"
}
