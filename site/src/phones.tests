// How the page fits small screens. A touch screen has larger buttons than a window of its size.
import test_tabs { BrowserTab, css, wait }
import ./player { drain, gauge, open_game }

with test_tabs

fn is_across(tab: BrowserTab, parts: Str, width: Int) -> Bool {
  tab.bounding_boxes(css(parts)).all(it => it.x >= 0.0 and it.x + it.width <= F64(width))
}

fn is_in_view(tab: BrowserTab, parts: Str, size: (Int, Int)) -> Bool {
  is_across(tab, parts, size.0)
    and tab.bounding_boxes(css(parts)).all(it => it.y >= 0.0 and it.y + it.height <= F64(size.1))
}

// The bar that holds the title and the tools would take a finger that's meant for the sight.
fn does_toolbar_fit(tab: BrowserTab, size: (Int, Int)) -> Bool {
  (parts, sight) = (".screen > header, h1, .tools, .tools > *", tab.bounding_box(css("#sight")))
  is_in_view(tab, parts, size) and not tab.bounding_boxes(css(parts)).any(it => it.overlaps(sight))
}

fn does_table_fit(tab: BrowserTab, width: Int) -> Bool {
  is_across(tab, "#blocks th, #blocks td", width)
    and not tab.overflows_horizontally(css("html, #blocks div, #blocks td"))
}

test "on a small touch screen the toolbar fits, and a finger on any corner of the sight pumps" {
  set_time_limit(300s)
  size = each((320, 568), (568, 320), (640, 360), (667, 375))
  tab = open_game("/?ship=153", has_touch: true)
  tab.resize(size.0, size.1)
  expect does_toolbar_fit(tab, size)
  expect is_in_view(tab, "#scene, #sight, .advice, #pump, #valve", size)

  sight = tab.bounding_box(css("#sight"))
  for x in [1.0, sight.width - 1.0] {
    for y in [1.0, sight.height - 1.0] {
      tab.finger_down(css("#sight"), x, y)
      expect tab.attribute("Hold to pump", "aria-pressed") == "true"
      tab.finger_up()
      expect tab.attribute("Hold to pump", "aria-pressed") == "false"
    }
  }
}

test "on a small touch screen, all five columns of the table show" {
  set_time_limit(300s)
  tab = open_game("/?ship=12", has_touch: true)
  drain(tab)
  for (width, height) in [(320, 568), (375, 667), (576, 800)] {
    tab.resize(width, height)
    tab.click("see each one")
    wait(500ms)
    expect tab.count(css("#blocks thead th")) == 5 and does_table_fit(tab, width)
    expect tab.texts(css("#blocks tbody tr")).has("13 2.72 m ahead crushed 110.6 t 226%")
  }
}

// From the narrowest window up, with those on each side of a width at which the layout changes.
fn widths() -> List<Int> {
  List.filled_by(14, i => 320 + 37 * i) + [479, 480, 575, 576, 719, 720, 767, 768, 959, 960, 1280]
}

test "the toolbar fits every window and stays off the sight, with a finger or a mouse" {
  set_time_limit(300s)
  tab = open_game("/?ship=488", has_touch: each(true, false))
  if each(false, true) { drain(tab) }
  sizes = widths().flat_map(width => [320, 511, 512, 800].map(height => (width, height)))
  expect sizes.filter(size => {
    tab.resize(size.0, size.1)
    tab.scroll_by(css("#scene"), 0.0, -2000.0)
    not does_toolbar_fit(tab, size)
  }) == []
}

// Her loads and strains run to three figures.
test "the table fits every window, with a finger or a mouse, and sorted or not" {
  set_time_limit(300s)
  tab = open_game("/?ship=153", has_touch: each(true, false))
  drain(tab)
  for heading in ["Strain", "Block"] {
    expect widths().filter(width => {
      tab.resize(width, 800)
      not does_table_fit(tab, width)
    }) == []

    tab.click(heading)
  }
}

test "after see each one, the next docking starts with the toolbar and the whole dock in view" {
  set_time_limit(300s)
  size = each((375, 667), (320, 568), (576, 800))
  tab = open_game("/?ship=12", has_touch: true)
  tab.resize(size.0, size.1)
  for choice in ["Next ship", "Try again", "r"] {
    drain(tab)
    tab.click("see each one")
    wait(500ms)
    expect not is_in_view(tab, "#scene", size)
    if choice == "r" { tab.press("r") } else { tab.click(choice) }
    wait(100ms)
    expect is_in_view(tab, ".tools, #scene", size)
  }
}

type Start = key_r | key_n | key_p | logbook | any_ship | back | forward | reload | link

// This window hasn't room for the pump, which takes the focus.
test "however a docking starts, it starts at the top of the page" {
  set_time_limit(300s)
  start = each(Start.key_r, :key_n, :key_p, :logbook, :any_ship, :back, :forward, :reload, :link)
  tab = open_game("/?ship=12", has_touch: true)
  tab.resize(320, 400)
  drain(tab)
  tab.click("see each one")
  if start is :back | :forward {
    tab.press("n")
    if start == :forward {
      tab.scroll_by(css("#pump"), 0.0, 2000.0)
      tab.back()
    }
  }

  tab.scroll_by(css(".gauges"), 0.0, 2000.0)
  wait(500ms)
  expect tab.bounding_box(css(".screen")).y < 0.0
  if start is :logbook | :any_ship { tab.press("l") }
  match start {
    :key_r => tab.press("r")
    :key_n => tab.press("n")
    :key_p => tab.press("p")
    :logbook => tab.click(css("dialog button", text: "Island Rose"))
    :any_ship => tab.click("Any ship")
    :back => tab.back()
    :forward => tab.forward()
    :reload => tab.reload()
    :link => tab.visit("/?ship=3#blocks")
  }

  wait(500ms)
  expect gauge(tab, "Water") == "9.50 m" and tab.bounding_box(css(".screen")).y == 0.0
}
