import test_tabs { BrowserTab, css, wait }
import ./player { calm_first_ship, color_of, gauge, number_in, open_game }

with test_tabs

// The sight shows 3.8 m to each side of the mark.
fn sight_x(tab: BrowserTab, meters_ahead: F64) -> F64 {
  tab.bounding_box(css("#sight")).width / 2.0 * (1.0 + meters_ahead / 3.8)
}

fn sight_column(tab: BrowserTab, meters_ahead: F64, from: Int, to: Int) -> List<Text> {
  x = sight_x(tab, meters_ahead)
  List.filled_by((to - from) / 2, i => color_of(tab, "#sight", x, F64(from + 2 * i)))
}

test "the sight's dot is where the gauge says that she is" {
  tab = open_game()
  wait(1600ms)
  astern = number_in(gauge(tab, "Position"))
  expect astern > 1.0 and gauge(tab, "Position").ends_with("astern")
  expect sight_column(tab, -astern, 20, 40).has("#ffffff")
  expect not sight_column(tab, astern, 20, 40).has("#ffffff")
}

test "the sight's ground is green at the mark, and red beyond the first ship's 1.5 m of leeway" {
  set_time_limit(120s)
  tab = open_game()
  wait(200ms)
  bottom = tab.bounding_box(css("#sight")).height.to_int_clamped(0, 1000) - 20
  for (meters_ahead, color) in [
    (0.1, "#4be39a"), (-0.5, "#5db6e8"), (-1.4, "#f5b23d"), (-1.6, "#f0594a"), (1.6, "#f0594a"),
  ] {
    expect sight_column(tab, meters_ahead, bottom - 40, bottom).has(color)
  }
}

test "calming bursts bring a textbook landing into view, and holding then lands her near the mark" {
  set_time_limit(120s)
  tab = open_game()
  calm_first_ship(tab)
  expect tab.is_visible("Hold now for a textbook landing")
  tab.key_down("space")
  wait(2500ms)
  expect tab.is_visible("Aground: she can't move now") and number_in(gauge(tab, "Position")) < 0.2
}
