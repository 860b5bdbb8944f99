import test_tabs { BrowserTab, becomes_true, css, role, wait }
import ./fit { WindowSize, is_across, is_in_view, misfits }
import ./player {
  calm_first_ship, color_of, crush_first_rudder, drain, drop_first_ship_late, flood_for, gauge, hex,
  is_aground, is_pumping, meters_ahead, number_in, open_game, open_to_scale, pump_for, scene_color,
  scene_point,
}

import ./picture/camera { Camera }
import ./rules/fleet { Ship, ShipNumber }
import ./rules/units { in_meters, in_tonnes }

with test_tabs

fn column(tab: BrowserTab, number: Int) -> List<Text> {
  tab.texts(css("#blocks tbody tr > :nth-child({number})"))
}

fn places(tab: BrowserTab) -> List<F64> { column(tab, 2).map(meters_ahead) }

fn numbers(tab: BrowserTab) -> List<Int> { column(tab, 1).map(whole_number) }

fn whole_number(text: Str) -> Int { text.to_int() else panic("{text} isn't a number") }

fn from_to(first: Int, last: Int) -> List<Int> { List.filled_by(last - first + 1, i => first + i) }

// A block's row as it's written, without its strain.
fn row_for(tab: BrowserTab, number: Int) -> Text {
  row = numbers(tab).find(number) else panic("block {number} has no row")
  [2, 3, 4].map(it => column(tab, it)[row]).join(", ")
}

fn clear_line(tab: BrowserTab) -> Text { tab.texts(css(".clear-blocks")).join("") }

// The blocks that the line names, with its ranges written out.
fn named_clear(tab: BrowserTab) -> List<Int> {
  items = clear_line(tab).replace("Clear: blocks ", "").replace(" and", ",").replace(".", "")
  items.split_text(", ").list().flat_map(item => {
    (first, last) = item.cut_text("–")
    from_to(whole_number(first), whole_number(last else first))
  })
}

data Reported { place: F64, state: Text, load: F64 }

// What the table and the line say of all a ship's blocks, from aft to forward. Between them they
// have to name each one once. The line gives no places, so those are the ship's own.
fn reported(tab: BrowserTab, ship: ShipNumber) -> List<Reported> {
  (blocks, listed) = (Ship(ship).berth.blocks, numbers(tab))
  expect (listed + named_clear(tab)).sorted() == from_to(1, blocks.size)
  (at, states, loads) = (places(tab), column(tab, 3), column(tab, 4).map(number_in))
  List.filled_by(blocks.size, i => {
    place = in_meters(blocks[i].at)
    row = listed.find(i + 1) else return Reported { place, state: "clear", load: 0.0 }
    expect states[row] != "clear" and at[row].is_near(place, 0.011)
    Reported { place: at[row], state: states[row], load: loads[row] }
  })
}

// The first ship has 24 blocks that are rated for 36 t. She weighs 365 t, and her trim of 0.026
// puts that weight 0.88 m aft of amidships.
fn expect_table_to_hold_her_up(tab: BrowserTab) {
  expect reported(tab, 1).size == 24 and numbers(tab) == numbers(tab).sorted()
  loads = column(tab, 4).map(number_in)
  (states, percents, at) = (column(tab, 3), column(tab, 5), places(tab))
  var moment = 0.0
  for i, load in loads {
    expect load > 0.0 and states[i] == if load > 36.0 { "crushed" } else { "loaded" }
    expect number_in(percents[i].replace("%", "")).is_near(load / 0.36 + 0.5, 0.7)
    moment += load * at[i]
  }

  offset = meters_ahead(gauge(tab, "Landed"))
  expect loads.sum().is_near(365.0, 0.6) and (moment / 365.0).is_near(offset - 0.88, 0.08)
  expect tab.is_visible(
    "Together they carry 365.0\u{a0}t. Each is rated for 36.0\u{a0}t, which is a strain of 100%."
  )
  expect number_in(gauge(tab, "Heaviest load")) == loads.max()
}

test "a careful docking is a textbook one, with every block under the keel loaded" {
  set_time_limit(300s)
  tab = open_game()
  calm_first_ship(tab)
  expect not tab.is_visible("Block by block")
  drain(tab)
  expect tab.is_visible("A textbook docking") and tab.is_visible(role(:img, "3 of 3 stars"))
  expect tab.count(css("#verdict .earned")) == 3 and not tab.is_visible("flooded")
  expect tab.is_visible("17 loaded, 7 clear, 0 crushed")
  expect reported(tab, 1).map(it => it.state)
    == List.filled(2, Text("clear"))
      + List.filled(17, Text("loaded"))
      + List.filled(5, Text("clear"))
  expect_table_to_hold_her_up(tab)
}

test "a careless docking crushes the rudder, and each block is still reported once" {
  set_time_limit(300s)
  tab = open_game()
  crush_first_rudder(tab)
  expect tab.is_visible("Crushed rudder") and tab.is_visible(role(:img, "0 of 3 stars"))
  expect tab.count(css("#verdict .earned")) == 0
  expect tab.is_visible("Her fittings clear the blocks only within 1.50\u{a0}m of the mark.")
  expect gauge(tab, "Landed").ends_with("ahead") and number_in(gauge(tab, "Landed")) > 1.5
  expect tab.is_visible("11 loaded, 9 clear, 4 crushed")
  blocks = reported(tab, 1)
  expect ["loaded", "clear", "crushed"].map(state => blocks.count(it => it.state == state))
    == [11, 9, 4]
  expect_table_to_hold_her_up(tab)

  tab.click("Load")
  expect column(tab, 4).map(number_in)
    == column(tab, 4).map(number_in).sorted_by(it => it.ordered_bits())
}

test "a good landing on a block that was crushed earlier gets one star, and isn't blamed" {
  set_time_limit(300s)
  tab = open_game()
  drop_first_ship_late(tab, 11600ms)
  flood_for(tab, 6s)
  wait(600ms)
  expect tab.texts(css("#reserve, .advice"))
    == ["0.00 m in reserve", "Her blocks are already damaged. Holding now would do no more harm"]
  drain(tab)
  expect tab.is_visible("1 block crushed") and tab.is_visible(role(:img, "1 of 3 stars"))
  expect tab.is_visible("flooded") and gauge(tab, "Landed") == "on the mark"
  expect tab.has_text(
    css("#verdict"),
    "Block 5 was crushed at an earlier touch. This landing did no harm.",
  )
  expect tab.is_visible("16 loaded, 7 clear, 1 crushed")
  fifth = reported(tab, 1)[4]
  expect fifth.state == "crushed" and fifth.load.is_near(25.0, 0.5)
}

test "a rudder that was crushed earlier costs every star, and F does nothing to a dry dock" {
  set_time_limit(300s)
  tab = open_game()
  pump_for(tab, 8s)
  wait(1s)
  flood_for(tab, 2s)
  wait(3800ms)
  drain(tab)
  expect tab.is_visible("Crushed rudder") and tab.is_visible(role(:img, "0 of 3 stars"))
  expect tab.has_text(css("#verdict"), "Her rudder was crushed at an earlier touch.")
  expect tab.is_visible("17 loaded, 7 clear, 0 crushed")

  before = tab.screen()
  flood_for(tab, 1s)
  expect tab.screen() == before
}

test "a crushed block that doesn't touch her is listed as crushed, with no load" {
  set_time_limit(300s)
  tab = open_game("/?ship=4")
  pump_for(tab, 10s)
  wait(1s)
  flood_for(tab, 6s)
  wait(4700ms)
  drain(tab)
  expect tab.is_visible("8 loaded, 7 clear, 6 crushed")
  expect row_for(tab, 4).ends_with("crushed, 0.0 t")
  expect reported(tab, 4).count(it => it.state == "clear") == 7
}

// Holding the pump from the start leaves under 50 kg on one of ship 174's blocks, and under 50 kg
// too much on one of ship 429's.
test "a load that's only just over nothing, or over the rating, doesn't read as on it" {
  set_time_limit(300s)
  (number, state) = each((ShipNumber(174), "loaded"), (ShipNumber(429), "crushed"))
  tab = open_game("/?ship={number}")
  drain(tab)
  limit = if state == "crushed" { in_tonnes(Ship(number).berth.rating) } else { 0.0 }
  var least = 999.0
  states = column(tab, 3)
  for i, load in column(tab, 4) {
    if states[i] == state { least = min(least, number_in(load)) }
  }

  expect least.is_near(limit + 0.1, 0.001)
}

test "the bar under each block is as long as its load, and is red just if it's crushed" {
  set_time_limit(300s)
  tab = open_to_scale()
  crush_first_rudder(tab)

  // The bars start 0.3 m under the floor, and the longest is 74 pixels.
  heaviest = number_in(gauge(tab, "Heaviest load"))
  for block in reported(tab, 1) {
    (x, top) = scene_point(tab, block.place + 0.44, -0.3)
    end = top + 74.0 * block.load / heaviest
    expect color_of(tab, "#scene", x, end + 4.5) == "#141d27"
    if block.load < 2.0 { continue }
    expected = if block.state == "crushed" {
      "#f0594a"
    } else if block.load > 28.8 {
      "#5db6e8"
    } else {
      "#4be39a"
    }

    expect color_of(tab, "#scene", x, end - 2.0) == expected
  }
}

// Holding the pump from the start lands the twelfth ship 3.41 m astern, on all three fittings.
fn wreck_twelfth_ship() -> BrowserTab {
  tab = open_to_scale("/?ship=12")
  drain(tab)
  expect gauge(tab, "Landed") == "3.41 m astern"
  tab
}

// How many pixels wide the writing is that's centered on a place in the dock, and that has a plain
// ground for `reach` pixels to each side.
fn ink_width(tab: BrowserTab, ahead: F64, up: F64, reach: Int) -> Int {
  (x, y) = scene_point(tab, ahead, up)
  ground = tab.color_at(css("#scene"), x - F64(reach), y)
  inked = List
    .filled_by(2 * reach + 1, i => i - reach)
    .filter(across => [-2.0, 0.0, 2.0].any(down => {
      color = tab.color_at(css("#scene"), x + F64(across), y + down)
      max((color.r - ground.r).abs(), (color.g - ground.g).abs()) > 70
    }))

  (inked.last() else 0) - (inked.first() else 0)
}

test "the picture agrees with the table about each block's state, number and figure" {
  set_time_limit(300s)
  tab = wreck_twelfth_ship()
  blocks = reported(tab, 12)
  at = blocks.map(it => it.place)
  for (number, state, cap) in [
    (5, "crushed", "#f0503c"), (6, "loaded", "#f4c774"), (15, "clear", "#a88a60"),
  ] {
    expect blocks[number - 1].state == state
    expect hex(scene_color(tab, at[number - 1] - 0.3, 1.275)) == cap
  }

  // A test can't read a canvas's writing, but it can tell one digit from two, and two from three.
  // The tenth block is the first whose number has two.
  (nine, ten) = (ink_width(tab, at[8], 0.5, 8), ink_width(tab, at[9], 0.5, 8))
  expect nine > 0 and 2 * ten > 3 * nine

  loads = blocks.map(it => it.load)
  expect (loads[8], loads[9], loads[12]) == (0.0, 10.9, 110.6)

  // A figure hangs under its bar, and the longest bar is 3.7 m.
  widths =
    [8, 9, 12].map(i => ink_width(tab, at[i], -0.75 - max(3.7 * loads[i] / 110.6, 0.075), 14))
  expect widths[0] > 0 and 2 * widths[1] > 3 * widths[0] and 4 * widths[2] > 5 * widths[1]
}

test "each crushed fitting has a flag, which stands where that fitting is" {
  set_time_limit(300s)
  tab = wreck_twelfth_ship()
  expect tab.is_visible("Crushed rudder, echo sounder and thruster")

  // Every flag's white pole passes 4.8 m above the floor.
  for fitting in Ship(12).berth.hull.fittings {
    ahead = in_meters(fitting.at) - 3.41
    expect hex(scene_color(tab, ahead, 4.8)) == "#ffffff"
    expect hex(scene_color(tab, ahead + 0.3, 4.8)) != "#ffffff"
  }
}

// Whether a flag, or any writing in the ground, runs off a side of the picture.
fn is_cut_off(tab: BrowserTab) -> Bool {
  wait(200ms)
  box = tab.bounding_box(css("#scene"))
  floor = box.height - Camera(box.width, box.height).origin().1
  [(0.5, 2.5), (box.width - 0.5, box.width - 2.5)].any(((edge, inside)) => {
    is_flag = (List.filled_by(14, i => floor - 30.0 - 10.0 * F64(i))).any(
      y => color_of(tab, "#scene", edge, y) == "#ffffff"
    )
    is_flag
      or List
        .filled_by(13, i => floor + 10.0 + 4.0 * F64(i))
        .any(y => [edge, inside].any(x => color_of(tab, "#scene", x, y) != "#141d27"))
  })
}

test "the rudder's flag fits on a phone, and the rating's label in a narrow window" {
  set_time_limit(300s)
  tab = open_game("/?ship=137")
  drain(tab)
  expect misfits(tab, [(360, 640), (680, 900)], _ => not is_cut_off(tab)) == []
}

test "nothing that the dry dock reveals runs off the picture, whatever the window's size" {
  set_time_limit(300s)

  // No ship is longer than this one, and she lands over 3 m astern with three fittings crushed.
  tab = open_game("/?ship=65")
  drain(tab)
  var sizes: List<WindowSize> = [(640, 360), (844, 390), (1280, 600), (1920, 1080)]
  for width in 320..=920 by 25 { sizes.push((width, 900)) }
  expect misfits(tab, sizes, _ => not is_cut_off(tab)) == []
}

// The blocks whose figure in the picture comes within two pixels of halfway to the next block's.
fn crowded_figures(tab: BrowserTab, ship: ShipNumber, width: Int, height: Int) -> List<Int> {
  tab.resize(width, height)
  wait(200ms)
  box = tab.bounding_box(css("#scene"))
  camera = Camera(box.width, box.height)
  (middle, floor) = (camera.origin().0, box.height - camera.origin().1)
  blocks = reported(tab, ship)
  (at, loads) = (blocks.map(it => it.place), blocks.map(it => it.load))
  heaviest = number_in(gauge(tab, "Heaviest load"))
  List.filled_by(at.size - 1, i => i + 1).filter(number => {
    x = middle + camera.scale * (at[number - 1] + at[number]) / 2.0
    y = floor + 15.0 + max((camera.origin().1 - 26.0) * loads[number - 1] / heaviest, 1.5)

    // The rating's line may cross one of these rows, but writing crosses several.
    [-3.0, -1.0, 1.0, 3.0].count(
      down => [-1.0, 0.0, 1.0].any(
        across => color_of(tab, "#scene", x + across, y + down) != "#141d27"
      )
    ) > 1
  })
}

test "loads of 117 and 133 t read as two figures in a small picture" {
  set_time_limit(300s)
  tab = open_game("/?ship=153")
  drain(tab)
  loads = reported(tab, 153).map(it => it.load)
  expect loads[12].is_near(117.0, 0.5) and loads[13].is_near(133.0, 0.5)
  expect crowded_figures(tab, 153, 1024, 640) == []
}

test "no two loads run together, in any window that has room for them" {
  set_time_limit(300s)
  ship = each(ShipNumber(153), ShipNumber(12))
  tab = open_game("/?ship={ship}")
  drain(tab)

  // The first has barely the 12 pixels to a meter at which loads are written.
  for (width, height) in [(850, 900), (1280, 600), (960, 900), (1100, 900), (1400, 900)] {
    expect crowded_figures(tab, ship, width, height) == []
  }
}

test "a pump that's still being held or tapped doesn't dismiss the verdict" {
  set_time_limit(300s)
  tab = open_game()
  tab.focus("Hold to pump")
  tab.key_down("space")
  expect becomes_true(20s, () => tab.is_visible("Block by block"))
  expect tab.is_disabled("Try again") and tab.is_focused(css("#verdict"))
  wait(1400ms)
  tab.key_repeat("space")
  tab.key_up("space")
  tab.press("enter")
  expect tab.is_visible("Block by block")

  tab.click("Try again")
  expect not tab.is_visible("Block by block") and gauge(tab, "Water") == "9.50 m"
  expect tab.is_focused("Hold to pump") and not is_pumping(tab)
}

test "the clear blocks are named on one line, and the rest keep their rows and their numbers" {
  set_time_limit(300s)
  tab = open_game()
  wait(1600ms)
  drain(tab)
  expect tab.is_visible("A textbook docking") and gauge(tab, "Landed") == "0.05 m astern"
  expect clear_line(tab) == "Clear: blocks 1, 2 and 20–24."
  expect numbers(tab) == from_to(3, 19)
  expect row_for(tab, 3) == "11.97 m astern, loaded, 26.9 t"
  expect tab.is_visible("17 loaded, 7 clear, 0 crushed")
  expect_table_to_hold_her_up(tab)
}

test "the line and the table go at Try again, and come back afresh only once the dock is dry" {
  set_time_limit(300s)
  tab = open_game()
  drain(tab)
  expect gauge(tab, "Landed") == "1.94 m astern"
  expect clear_line(tab) == "Clear: blocks 1, 6, 16, 17 and 19–24."
  expect numbers(tab) == from_to(2, 5) + from_to(7, 15) + [18]
  expect row_for(tab, 7).ends_with("loaded, 1.6 t") and row_for(tab, 4).ends_with("crushed, 47.3 t")

  tab.click("Try again")
  expect tab.count(css(".clear-blocks, table")) == 0
  wait(1800ms)
  pump_for(tab, 10s)
  expect is_aground(tab) and tab.count(css(".clear-blocks, table")) == 0
  drain(tab)
  expect gauge(tab, "Landed") == "0.83 m astern"
  expect clear_line(tab) == "Clear: blocks 1, 2 and 20–24."
  expect numbers(tab) == from_to(3, 19)
  expect row_for(tab, 5).ends_with("crushed, 37.6 t")
    and row_for(tab, 19).ends_with("loaded, 1.1 t")
}

test "sorting the table leaves the line as it was" {
  set_time_limit(300s)
  tab = wreck_twelfth_ship()
  line = "Clear: blocks 1, 3, 7, 9 and 15–23."
  expect clear_line(tab) == line and numbers(tab) == [2, 4, 5, 6, 8, 10, 11, 12, 13, 14]
  tab.click("Load")
  tab.click("Load")
  expect clear_line(tab) == line and numbers(tab) == [13, 5, 4, 14, 12, 8, 6, 11, 2, 10]
  expect reported(tab, 12).size == 23
}

test "on a small phone, every block is listed, and see each one brings the whole line into view" {
  set_time_limit(300s)
  tab = open_game("/?ship=5")
  size = each((320, 568), (360, 640))
  tab.resize(size.0, size.1)
  drain(tab)
  expect reported(tab, 5).size == 24
  expect gauge(tab, "Landed") == "2.58 m astern"
  expect clear_line(tab) == "Clear: blocks 1, 6–8, 16 and 18–24."
  expect numbers(tab) == from_to(2, 5) + from_to(9, 15) + [17]

  tab.click("see each one")
  wait(1s)
  (line, first_row) =
    (tab.bounding_box(css(".clear-blocks")), tab.bounding_boxes(css("#blocks tbody tr"))[0])
  expect line.y + line.height <= first_row.y
  expect is_in_view(tab, ".clear-blocks, #blocks tbody tr:first-child", size)
  expect is_line_whole(tab, size)
}

// Whether each word of the line is inside the window, and no taller than "Clear:", which can't
// wrap.
fn is_line_whole(tab: BrowserTab, size: WindowSize) -> Bool {
  boxes = tab.bounding_boxes(css(".clear-blocks span"))
  boxes.size == clear_line(tab).words().list().size
    and is_across(tab, ".clear-blocks span", size)
    and boxes.all(it => it.height.is_near(boxes[0].height, 1.0))
}

test "the line wraps, but never inside a range" {
  set_time_limit(300s)
  tab = open_game("/?ship=5")
  drain(tab)

  // A window that's narrower than any phone brings each range to the end of a line in turn.
  for width in 120..=320 by 8 {
    tab.resize(width, 568)
    expect is_line_whole(tab, (width, 568))
  }

  tab.resize(200, 568)
  boxes = tab.bounding_boxes(css(".clear-blocks span"))
  expect boxes[boxes.size - 1].y > boxes[0].y
}
