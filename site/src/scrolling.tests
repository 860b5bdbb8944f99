import test_tabs { css, wait }
import ./fit { is_in_view }
import ./player { drain, gauge, open_game }

with test_tabs

test "after see each one, the next docking starts with the toolbar and the whole dock in view" {
  set_time_limit(300s)
  size = each((375, 667), (320, 568), (576, 800))
  tab = open_game("/?ship=12", has_touch: true)
  tab.resize(size.0, size.1)
  for choice in ["Next ship", "Try again", "r"] {
    drain(tab)
    tab.click("see each one")
    wait(500ms)
    expect not is_in_view(tab, "#scene", size)
    if choice == "r" { tab.press("r") } else { tab.click(choice) }
    wait(100ms)
    expect is_in_view(tab, ".tools, #scene", size)
  }
}

type Start = key_r | key_n | key_p | logbook | any_ship | back | forward | reload | link

// This window hasn't room for the pump, which takes the focus.
test "however a docking starts, it starts at the top of the page" {
  set_time_limit(300s)
  start = each(Start.key_r, :key_n, :key_p, :logbook, :any_ship, :back, :forward, :reload, :link)
  tab = open_game("/?ship=12", has_touch: true)
  tab.resize(320, 400)
  drain(tab)
  tab.click("see each one")
  if start is :back | :forward {
    tab.press("n")
    if start == :forward {
      tab.scroll_by(css("#pump"), 0.0, 2000.0)
      tab.back()
    }
  }

  tab.scroll_by(css(".gauges"), 0.0, 2000.0)
  wait(500ms)
  expect tab.bounding_box(css(".screen")).y < 0.0
  if start is :logbook | :any_ship { tab.press("l") }
  match start {
    :key_r => tab.press("r")
    :key_n => tab.press("n")
    :key_p => tab.press("p")
    :logbook => tab.click(css("dialog button", text: "Island Rose"))
    :any_ship => tab.click("Any ship")
    :back => tab.back()
    :forward => tab.forward()
    :reload => tab.reload()
    :link => tab.visit("/?ship=3#blocks")
  }

  wait(500ms)
  expect gauge(tab, "Water") == "9.50 m" and tab.bounding_box(css(".screen")).y == 0.0
}
