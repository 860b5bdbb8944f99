// How the page fits windows of every size. A touch screen has larger buttons than a window of its
// size.
import test_tabs { BoundingBox, BrowserTab, css, role, wait }
import ./fit { WindowSize, is_across, is_in_view, misfits }
import ./player { drain, drop_first_ship_late, flood_for, gauge, meters_ahead, open_game, pump_for }

with test_tabs

const upright_phones: List<WindowSize> = [
  (320, 568), (360, 640), (375, 667), (390, 760), (576, 800),
]

const sideways_phones: List<WindowSize> = [
  (568, 320), (640, 360), (667, 375), (740, 360), (844, 390), (932, 430),
]

const phones = upright_phones + sideways_phones
const screens = phones + [(768, 1024), (1024, 640), (1280, 500), (1920, 1080)]

// From the narrowest window up, with those on each side of a width at which style.css changes.
const widths =
  List.filled_by(14, i => 320 + 37 * i) + [479, 480, 575, 576, 719, 720, 767, 768, 959, 960, 1280]

// The pictures give up height to the buttons in these, on each side of a change of layout.
const short_windows = grid([320, 360, 575, 576, 700, 959, 960, 1280], [568, 620, 680, 760])

fn grid(across: [Int], down: [Int]) -> List<WindowSize> {
  across.flat_map(width => down.map(height => (width, height)))
}

fn is_sized(tab: BrowserTab, part: Str, size: (Int, Int)) -> Bool {
  box = tab.bounding_box(css(part))
  box.width.is_near(F64(size.0), 2.0) and box.height.is_near(F64(size.1), 2.0)
}

test "each layout gives the dock, the sight and the pump their sizes on a touch screen" {
  set_time_limit(300s)
  tab = open_game(has_touch: true)
  for (screen, dock, sight, pump) in [
    ((320, 568), (320, 224), (288, 96), (172, 64)),
    ((568, 320), (273, 202), (271, 92), (155, 52)),
    ((844, 390), (540, 314), (280, 142), (164, 72)),
    ((700, 600), (700, 236), (652, 94), (198, 72)),
    ((768, 1024), (768, 572), (720, 182), (232, 72)),
    ((1280, 800), (1280, 552), (588, 194), (178, 92)),
  ] {
    tab.resize(screen.0, screen.1)
    expect is_sized(tab, "#scene", dock)
    expect is_sized(tab, "#sight", sight)
    expect is_sized(tab, "#pump", pump)

    // A title that's hidden is still there to be read aloud, in a box of one pixel.
    expect is_sized(tab, "h1", (1, 1)) == (screen == (568, 320))
  }
}

// The pump's button is lower than 60 pixels only in a window that's lower than 360.
test "on a phone, the dock, the sight and the pump are on the screen together" {
  set_time_limit(300s)
  tab = open_game()
  parts = "#scene, #sight, #pump"
  expect misfits(tab, phones.filter(size => size.1 >= 360), size => {
    is_in_view(tab, parts, size)
      and tab.bounding_boxes(css(parts)).count(it => it.height >= 60.0) == 3
      and not tab.overflows_horizontally(css("html"))
  }) == []
}

test "a phone that's held sideways gives her name, the depth of water and where she landed" {
  set_time_limit(300s)
  tab = open_game("/?ship=153")
  tab.resize(844, 390)
  expect tab.is_visible("Humble Selkie") and gauge(tab, "Water") == "9.50 m"
  drain(tab)
  expect tab.is_visible("Humble Selkie") and gauge(tab, "Landed").ends_with("m astern")
  expect meters_ahead(gauge(tab, "Landed")).is_near(-2.9, 0.1)
}

// Whether there are `count` of these parts, and none is out of reach or covers another. Only a
// window that's taller than it's wide may have to be scrolled.
fn does_show_all(tab: BrowserTab, parts: Str, count: Int, size: WindowSize) -> Bool {
  boxes = tab.bounding_boxes(css(parts)).filter(it => it.width > 0.0)
  boxes.size == count
    and boxes.all(a => boxes.count(b => a.overlaps(b)) == 1)
    and not tab.overflows_horizontally(css("html"))
    and if size.0 < size.1 { is_across(tab, parts, size) } else { is_in_view(tab, parts, size) }
}

const always_there = "#scene, #sight, .panel hgroup h2, .gauges dd"
const with_levers = "{always_there}, #pump, #valve, .advice"
const with_verdict = "{always_there}, #verdict, .choices button"

test "no window hides her name, a gauge or a control, before or after the verdict" {
  set_time_limit(300s)
  tab = open_game("/?ship=153")
  expect misfits(tab, screens, size => does_show_all(tab, with_levers, 10, size)) == []
  tab.resize(844, 390)
  drain(tab)
  expect misfits(tab, screens, size => does_show_all(tab, with_verdict, 9, size)) == []
}

test "a verdict that names a lot of earlier damage fits every window too" {
  set_time_limit(300s)
  tab = open_game("/?ship=12")
  pump_for(tab, 9500ms)
  flood_for(tab, 6s)
  drain(tab)
  expect tab.has_text(css("#verdict"), "were crushed at an earlier touch")
  expect misfits(tab, screens, size => does_show_all(tab, with_verdict, 9, size)) == []
}

// Where the two buttons are at each size, all of which have to show everything that's played with.
fn places_of_buttons(tab: BrowserTab) -> List<BoundingBox> {
  var places = List<BoundingBox>()
  expect misfits(tab, sideways_phones + short_windows, size => {
    boxes = ["#pump", "#valve", "#reserve", "#sight"].map(it => tab.bounding_box(css(it)))
    (pump, valve, reserve, sight) = (boxes[0], boxes[1], boxes[2], boxes[3])
    places.extend([pump, valve])
    is_usable = pump.width > 1.15 * valve.width and valve.height >= 44.0 and sight.height >= 60.0
    is_usable
      and reserve.width <= valve.width
      and tab.is_visible(css(".advice"))
      and is_in_view(tab, "#pump, #valve, #reserve, .advice, #sight", size)
  }) == []

  places
}

test "both buttons, the reserve, the lamp and the sight show unscrolled, and stay where they are" {
  set_time_limit(300s)
  tab = open_game()
  at_first = places_of_buttons(tab)

  // These make the longest words that the lamp has, and then the longest prompt.
  tab.click("Start over")
  drop_first_ship_late(tab, 13s)
  expect tab.has_text(css(".advice"), "The reserve can't lift her")
  expect places_of_buttons(tab) == at_first
  tab.visit("/?ship=12")
  pump_for(tab, 7500ms)
  wait(500ms)
  expect tab.has_text(role(:status), "she pivots there. Pump dry, or flood to lift her.")
  expect places_of_buttons(tab) == at_first
}

// The bar that holds the title and the tools would take a finger that's meant for the sight.
fn does_toolbar_fit(tab: BrowserTab, size: WindowSize) -> Bool {
  (parts, sight) = (".screen > header, h1, .tools, .tools > *", tab.bounding_box(css("#sight")))
  is_in_view(tab, parts, size) and not tab.bounding_boxes(css(parts)).any(it => it.overlaps(sight))
}

test "on a phone's touch screen the toolbar fits, and a finger on any corner of the sight pumps" {
  set_time_limit(300s)
  tab = open_game("/?ship=153", has_touch: true)
  for size in phones {
    tab.resize(size.0, size.1)
    expect does_toolbar_fit(tab, size)
    expect is_in_view(tab, "#scene, #sight, .advice, #pump, #valve", size)

    sight = tab.bounding_box(css("#sight"))
    for x in [1.0, sight.width - 1.0] {
      for y in [1.0, sight.height - 1.0] {
        tab.finger_down(css("#sight"), x, y)
        expect tab.attribute("Hold to pump", "aria-pressed") == "true"
        tab.finger_up()
        expect tab.attribute("Hold to pump", "aria-pressed") == "false"
      }
    }
  }
}

test "the toolbar fits every window and stays off the sight, with a finger or a mouse" {
  set_time_limit(300s)
  tab = open_game("/?ship=488", has_touch: each(true, false))
  if each(false, true) { drain(tab) }
  expect misfits(tab, grid(widths, [320, 511, 512, 800]), size => {
    tab.scroll_by(css("#scene"), 0.0, -2000.0)
    does_toolbar_fit(tab, size)
  }) == []
}

fn does_table_fit(tab: BrowserTab, size: WindowSize) -> Bool {
  is_across(tab, "#blocks th, #blocks td", size)
    and not tab.overflows_horizontally(css("html, #blocks div, #blocks td"))
}

test "on a phone, all five columns of the table show, with a finger or a mouse" {
  set_time_limit(300s)
  (ship, has_touch, row) = each(
    (12, true, "13 2.72 m ahead crushed 110.6 t 226%"),
    (5, false, "14 3.44 m ahead crushed 133.7 t 298%"),
  )
  tab = open_game("/?ship={ship}", has_touch: has_touch)
  drain(tab)
  expect misfits(tab, upright_phones, size => {
    tab.click("see each one")
    wait(500ms)
    tab.count(css("#blocks thead th")) == 5
      and tab.texts(css("#blocks tbody tr")).has(row)
      and does_table_fit(tab, size)
  }) == []
}

// Her loads and strains run to three figures.
test "the table fits every window, with a finger or a mouse, and sorted or not" {
  set_time_limit(300s)
  tab = open_game("/?ship=153", has_touch: each(true, false))
  drain(tab)
  for heading in ["Strain", "Block"] {
    expect misfits(tab, grid(widths, [800]), size => does_table_fit(tab, size)) == []
    tab.click(heading)
  }
}
