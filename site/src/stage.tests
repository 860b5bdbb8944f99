import test_tabs { BrowserTab, TestColor, becomes_true, css, wait }
import ./player {
  calm_first_ship, color_of, drain, drop_first_ship_late, flood_for, gauge, is_aground,
  meters_ahead, number_in, open_game, open_to_scale, pump_for, scene_color,
}
import ./rules/fleet { Ship }
import ./rules/units { in_meters }

with test_tabs

// The sight shows 3.8 m to each side of the mark.
fn sight_x(tab: BrowserTab, ahead: F64) -> F64 {
  tab.bounding_box(css("#sight")).width / 2.0 * (1.0 + ahead / 3.8)
}

fn sight_column(tab: BrowserTab, ahead: F64, from: Int, to: Int) -> List<Text> {
  x = sight_x(tab, ahead)
  List.filled_by((to - from) / 2, i => color_of(tab, "#sight", x, F64(from + 2 * i)))
}

test "the sight's dot is where the gauge says that she is" {
  set_time_limit(300s)
  tab = open_game()
  wait(1600ms)
  astern = number_in(gauge(tab, "Position"))
  expect astern > 1.0 and gauge(tab, "Position").ends_with("astern")
  expect sight_column(tab, -astern, 20, 40).has("#ffffff")
  expect not sight_column(tab, astern, 20, 40).has("#ffffff")
}

test "the sight's ground is green at the mark, and red beyond the first ship's 1.5 m of leeway" {
  set_time_limit(300s)
  tab = open_game()
  wait(200ms)
  bottom = tab.bounding_box(css("#sight")).height.to_int_clamped(0, 1000) - 20
  for (ahead, color) in [
    (0.1, "#4be39a"), (-0.5, "#5db6e8"), (-1.4, "#f5b23d"), (-1.6, "#f0594a"), (1.6, "#f0594a"),
  ] {
    expect sight_column(tab, ahead, bottom - 40, bottom).has(color)
  }
}

test "calming bursts bring a textbook landing into view, and holding then lands her near the mark" {
  set_time_limit(300s)
  tab = open_game()
  calm_first_ship(tab)
  expect tab.is_visible("Hold now for a textbook landing")

  // The forecast ends near the mark, in a green disc that's much thicker than the ground's line.
  bottom = tab.bounding_box(css("#sight")).height.to_int_clamped(0, 1000) - 20
  columns = List.filled_by(15, i => sight_column(tab, F64(i - 7) * 0.03, bottom - 40, bottom))
  expect columns.any(column => column.count(color => color == "#4be39a") >= 4)

  tab.key_down("space")
  wait(2500ms)
  expect is_aground(tab) and number_in(gauge(tab, "Position")) < 0.2
}

// How wide each label along the bottom of the sight is. Writing that's less than 7 pixels apart
// reads as one label.
fn label_widths(tab: BrowserTab) -> List<Int> {
  box = tab.bounding_box(css("#sight"))
  var labels = List<(Int, Int)>()
  for x in 0..box.width.to_int_clamped(0, 2000) {
    is_inked = [-11.0, -8.0].any(up => {
      color = tab.color_at(css("#sight"), F64(x), box.height + up)
      color.r > 150 and color.g > 150 and color.b > 140
    })

    if not is_inked { continue }
    if labels.last() is some((_, end)) and x - end <= 7 {
      labels[labels.size - 1].1 = x
    } else {
      labels.push((x, x))
    }
  }

  labels.map(((start, end)) => end - start + 1)
}

// The widest label is "mark", which takes about 30 pixels.
fn are_labels_apart(tab: BrowserTab) -> Bool {
  widths = label_widths(tab)
  widths.size >= 3 and widths.all(width => width <= 34)
}

test "the sight's labels are clear of each other when she lands wide, on a phone held sideways" {
  set_time_limit(300s)
  tab = open_game("/?ship=33")
  tab.resize(844, 390)
  pump_for(tab, 6200ms)
  wait(3900ms)
  drain(tab)
  expect number_in(gauge(tab, "Landed")).is_near(4.9, 0.05) and are_labels_apart(tab)
}

test "the sight's labels are clear of each other however narrow it is, and however wide she lands" {
  set_time_limit(300s)

  // She lands 1.7 m, 4.3 m or 5.4 m astern.
  tab = open_game("/?ship=33")
  pump_for(tab, 6200ms)
  wait(each(2400ms, 3s, 3500ms))
  drain(tab)
  for (width, height) in [(320, 568), (390, 760), (640, 360), (960, 640)] {
    tab.resize(width, height)
    wait(200ms)
    expect are_labels_apart(tab)
  }
}

test "the picture shows the water and the ship where the gauges say that they are" {
  set_time_limit(300s)
  tab = open_to_scale()
  wait(200ms)
  pump_for(tab, 5s)
  wait(1s)

  // Near the gate, the slosh can move the surface by 0.4 m.
  level = number_in(gauge(tab, "Water"))
  (above, below) = (scene_color(tab, -22.0, level + 0.7), scene_color(tab, -22.0, level - 0.7))
  expect above.b < above.r and below.b > below.r + 50

  // Her blue side has a white line amidships.
  ahead = meters_ahead(gauge(tab, "Position"))
  expect ahead.abs() > 0.5 and scene_color(tab, ahead, level + 0.8).r > 200
  expect scene_color(tab, ahead + 0.5, level + 0.8).r < 60
}

// A band of the sky above her masts.
fn sky(tab: BrowserTab) -> List<TestColor> {
  List.filled_by(120, i => scene_color(tab, F64(i) / 2.0 - 30.0, 21.0 + F64(i % 4)))
}

test "with motion reduced, the clouds stand still while she swings" {
  set_time_limit(300s)
  is_reduced = each(true, false)
  tab = open_to_scale()
  tab.set_reduced_motion(is_reduced)
  wait(200ms)
  before = sky(tab)
  expect meters_ahead(gauge(tab, "Position")).is_near(2.09, 0.05)
  wait(2s)
  expect meters_ahead(gauge(tab, "Position")).is_near(-2.09, 0.05)
  expect (sky(tab) == before) == is_reduced
}

test "the bracket under the floor spans the gap that was left for the rudder" {
  set_time_limit(300s)
  tab = open_to_scale()
  wait(200ms)

  // The rudder is 1.6 m wide and 14.72 m aft, and has 1.5 m of leeway on each side. The bracket is
  // yellow, and the ground is dark.
  is_yellow = [-17.2, -16.9, -12.55, -12.25].map(ahead => scene_color(tab, ahead, -0.45).r > 120)
  expect is_yellow == [false, true, true, false]
}

test "every block is drawn clear while she's afloat, and the first that she touches is ringed" {
  set_time_limit(300s)
  tab = open_to_scale()
  wait(200ms)

  // The first block is out of her reach, so the rest have to look as it does through the water.
  places = Ship(1).berth.blocks.map(block => in_meters(block.at))
  reds = places.map(at => scene_color(tab, at, 1.27).r)
  expect reds.all(red => (red - reds[0]).abs() <= 3)

  // Block 3 is 2.06 m high, and the ring is 0.9 m from the middle of its top.
  expect scene_color(tab, places[2] - 0.9, 2.06).r < 150
  tab.key_down("space")
  expect becomes_true(20s, () => is_aground(tab))
  wait(200ms)
  expect tab.is_visible(
    "Her keel is on block 3, and she pivots there. Pump dry, or flood to lift her."
  )
  expect scene_color(tab, places[2] - 0.9, 2.06).r > 200
}

test "a ship that's down by the stern is drawn that way" {
  set_time_limit(300s)
  tab = open_to_scale()
  wait(200ms)

  // She's about 2 m ahead, and her keel is 7 m up amidships. Her bottom is red, and the water
  // isn't.
  expect scene_color(tab, -5.0, 7.0).r > 60 and scene_color(tab, 9.0, 7.0).r < 60
}

test "the sight's ground changes with the ship" {
  set_time_limit(300s)
  tab = open_game("/?ship=13")
  wait(200ms)
  bottom = tab.bounding_box(css("#sight")).height.to_int_clamped(0, 1000) - 20
  expect not sight_column(tab, -0.85, bottom - 40, bottom).has("#f0594a")

  // This one has only 0.73 m of leeway.
  tab.click("Previous ship")
  wait(200ms)
  expect sight_column(tab, -0.85, bottom - 40, bottom).has("#f0594a")
}

test "the rudder is drawn crushed just if it was" {
  set_time_limit(300s)
  tab = open_to_scale()
  is_careful = each(true, false)
  if is_careful { calm_first_ship(tab) } else { wait(700ms) }
  drain(tab)

  // It's 14.72 m aft of amidships. It's yellow while it's whole, and orange once it isn't.
  color = scene_color(tab, if is_careful { -14.72 } else { -13.2 }, 3.35)
  expect (color.r, color.g) == if is_careful { (255, 210) } else { (255, 106) }
}

// The fall from the gate passes this point, which is otherwise gray wall or blue water.
fn is_pouring(tab: BrowserTab) -> Bool { scene_color(tab, -26.2, 9.65).g > 190 }

test "water is drawn pouring in just while it's coming in" {
  set_time_limit(300s)
  tab = open_to_scale()
  pump_for(tab, 6s)
  wait(500ms)
  expect not is_pouring(tab)
  tab.key_down("f")
  wait(200ms)
  expect is_pouring(tab)
  tab.key_up("f")
  wait(200ms)
  expect not is_pouring(tab)

  // The reserve runs out.
  tab.key_down("f")
  wait(6s)
  expect not is_pouring(tab)
}

test "a crushed block is still drawn crushed once she's afloat" {
  set_time_limit(300s)
  tab = open_to_scale()
  drop_first_ship_late(tab, 11600ms)
  flood_for(tab, 6s)
  expect tab.is_visible("Above the blocks")

  // Through the water, only a crushed cap is much redder than it's green.
  caps = Ship(1).berth.blocks.map(block => scene_color(tab, in_meters(block.at) - 0.3, 1.27))
  expect List.filled_by(caps.size, i => i + 1).filter(it => caps[it - 1].r > caps[it - 1].g + 40)
    == [5]
}

test "a crushed rudder is still drawn crushed once she's afloat" {
  set_time_limit(300s)
  tab = open_to_scale()
  pump_for(tab, 8s)
  wait(1s)
  flood_for(tab, 800ms)
  expect tab.is_visible("Above the blocks") and number_in(gauge(tab, "Position")).is_near(1.9, 0.1)

  // Through the water, a whole one is as green as it's red.
  color = scene_color(tab, -16.6, 3.9)
  expect color.r > color.g + 50
}
