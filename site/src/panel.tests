import test_tabs { BrowserTab, becomes_true, css, role, wait }
import ./player {
  calm_first_ship, drain, flood_for, gauge, is_aground, lamp_words, meters_ahead, number_in,
  open_game, pump_for,
}

with test_tabs

test "the heading gives the ship's particulars" {
  set_time_limit(300s)
  tab = open_game()
  expect tab.texts(css(".panel hgroup > *"))
    == ["Morning Puffin", "365 t trawler · 1.50 m of leeway"]
}

test "the position and the advice follow her swing" {
  set_time_limit(300s)

  // She starts 2.2 m ahead of the mark, and takes four seconds to go astern and back.
  tab = open_game()
  wait(1600ms)
  expect gauge(tab, "Position").ends_with("astern")
    and tab.is_visible("Going astern: a burst stirs her up")
  wait(500ms)
  expect number_in(gauge(tab, "Position")).is_near(2.2, 0.05)
  wait(1500ms)
  expect gauge(tab, "Position").ends_with("ahead")
    and tab.is_visible("Going ahead: a burst calms her")
}

const green = "rgb(75, 227, 154)"
const blue = "rgb(93, 182, 232)"
const amber = "rgb(245, 178, 61)"
const red = "rgb(240, 89, 74)"
const gray = "rgb(159, 176, 192)"

// The color that an element's style attribute gives it.
fn color_given(tab: BrowserTab, part: Str) -> Text {
  style = tab.attribute(css(part), "style") else panic("{part} has no color")
  (style.cut(':').1 else style).replace(";", "").trim()
}

fn lamp(tab: BrowserTab) -> (Text, Text) { (color_given(tab, ".advice"), lamp_words(tab)) }

fn is_lamp_green(tab: BrowserTab) -> Bool { color_given(tab, ".advice") == green }

test "the lamp names each landing as it comes into view, in the color that the legend gives it" {
  set_time_limit(300s)
  tab = open_game()
  calm_first_ship(tab)
  for i, (pause, color, legend, said) in [
    (0ms, green, "Textbook", "Hold now for a textbook landing"),
    (400ms, blue, "Safe", "Hold now for a safe landing"),
    (500ms, amber, "Crushes blocks", "Holding now would crush blocks"),
    (700ms, red, "Crushes a fitting", "Holding now would crush a fitting"),
  ] {
    wait(pause)
    expect lamp(tab) == (color, said)
    key = ".legend span:nth-child({i + 1})"
    expect tab.texts(css(key)) == [legend] and color_given(tab, "{key} i") == color
  }
}

test "the lamp is green for a burst in a full dock, and says that she's low near the blocks" {
  set_time_limit(600s)
  tab = open_game("/?ship=12")
  wait(2500ms)
  expect gauge(tab, "Water") == "9.50 m"
  expect is_lamp_green(tab) and tab.is_visible("Going ahead: a burst calms her")

  // Her fittings can meet a block at 5.54 m, and her dotted line doesn't reach her keel's landing.
  for _ in 0..400 {
    if is_lamp_green(tab) { pump_for(tab, 100ms) } else { wait(100ms) }
  }

  expect 5.54 < number_in(gauge(tab, "Water")) < 5.85 and tab.is_visible("Above the blocks")
  expect becomes_true(6s, () => tab.is_visible("She's low: judge the rest by the sight"))
  expect not is_lamp_green(tab)
  tab.click("Start over")
  expect tab.is_visible("Going astern: a burst stirs her up")
}

test "the lamp stays green for a player who takes up its promise, until the ship touches" {
  set_time_limit(300s)
  tab = open_game()
  calm_first_ship(tab)
  expect tab.is_visible("Hold now for a textbook landing")
  tab.key_down("space")
  while tab.is_visible("Above the blocks") {
    expect is_lamp_green(tab)
    wait(100ms)
  }

  expect not is_lamp_green(tab)
}

test "README.md's example earns two stars or three, on time or a fifth of a second late" {
  set_time_limit(300s)
  tab = open_game("/?ship=1")
  var holds = List.filled(each(0, 2), false), is_promised = false, is_held = false
  for tenth in 0..600 {
    is_promised = is_promised or lamp_words(tab) == "Hold now for a textbook landing"
    holds.push(is_promised or is_lamp_green(tab))
    if holds[tenth] and not is_held { tab.key_down("space") }
    if is_held and not holds[tenth] { tab.key_up("space") }
    is_held = holds[tenth]
    if is_promised and is_held { break }
    wait(100ms)
  }

  expect is_promised and becomes_true(20s, () => is_aground(tab))
  expect color_given(tab, ".advice") == gray
  expect becomes_true(20s, () => tab.is_visible("Block by block"))
  expect tab.count(css("#verdict .earned")) >= 2
}

test "the lamp isn't green while the valve is held, even if nothing comes in" {
  set_time_limit(300s)
  tab = open_game()
  wait(2500ms)
  expect is_lamp_green(tab)
  tab.key_down("f")
  wait(100ms)
  expect not is_lamp_green(tab) and tab.is_visible("The pump is off while the valve is held")
  tab.key_up("f")
  wait(100ms)
  expect is_lamp_green(tab)
}

test "she touches as the gauge comes to nothing, pivots there, and then sits down" {
  set_time_limit(300s)

  // She's down by the stern, and block 3 is the first that's forward of her rudder.
  tab = open_game()
  wait(200ms)
  tab.key_down("space")
  var last_gap = 9.0
  while tab.is_visible("Above the blocks") {
    last_gap = number_in(gauge(tab, "Above the blocks"))
    wait(100ms)
  }

  position = gauge(tab, "Position")
  expect last_gap < 0.15 and is_aground(tab)
  expect tab.texts(role(:status))
    == ["Her keel is on block 3, and she pivots there. Pump dry, or flood to lift her."]
  expect number_in(gauge(tab, "On the blocks")) < 10.0
  for choice in ["Pump dry, or flood to lift her.", "Pump the dock dry."] {
    expect becomes_true(5s, () => tab.is_visible("She's down fore and aft. {choice}"))
  }

  expect gauge(tab, "Position") == position
  expect becomes_true(5s, () => gauge(tab, "On the blocks") == "365.0 t")
}

test "the gauge doesn't say that the dock is dry while there's water to pump" {
  set_time_limit(300s)

  // This burst leaves 3 mm.
  tab = open_game("/?ship=49")
  pump_for(tab, 13400ms)
  wait(1s)
  expect tab.is_visible("She's down fore and aft. Pump the dock dry.")
  expect gauge(tab, "Water") == "0.01 m"
}

const flood_now = "Flood now, or she'll swing into a block"

// She's grounded unharmed, and the valve has then been held for 1.2 s. It's still held.
fn lift_third_ship() -> BrowserTab {
  tab = open_game("/?ship=3")
  pump_for(tab, 5s)
  wait(400ms)
  pump_for(tab, 3400ms)
  wait(1s)
  tab.key_down("f")
  wait(1200ms)
  tab
}

test "a ship that's barely lifted is warned of the block that she'll swing into" {
  set_time_limit(300s)
  tab = lift_third_ship()
  expect gauge(tab, "Water") == "5.02 m" and tab.is_visible("Above the blocks")
  expect lamp_words(tab) == flood_now and not is_lamp_green(tab)
  tab.key_up("f")
  wait(100ms)
  expect lamp_words(tab) == flood_now and not is_lamp_green(tab)
  wait(1900ms)
  expect tab.has_text(role(:status), "Her rudder is on block 2")
  expect meters_ahead(gauge(tab, "Position")).is_near(-1.37, 0.05)
}

test "a ship that has never touched is warned too, until flooding has saved her" {
  set_time_limit(300s)
  tab = open_game("/?ship=3")
  pump_for(tab, 7s)
  wait(500ms)
  expect lamp_words(tab) == flood_now
  flood_for(tab, 2s)
  expect tab.is_visible("Above the blocks") and not lamp_words(tab).contains("swing into")
  wait(5s)
  expect tab.is_visible("Above the blocks") and not lamp_words(tab).contains("damaged")
}

test "a damaged ship is warned in red, and is then offered no more harm in gray" {
  set_time_limit(300s)
  tab = open_game()
  pump_for(tab, 8s)
  wait(1s)
  tab.key_down("f")
  wait(800ms)
  expect gauge(tab, "Water") == "5.00 m" and tab.is_visible("Above the blocks")
  expect lamp(tab) == (red, "She's already damaged. {flood_now}")
  wait(400ms)
  tab.key_up("f")
  expect lamp(tab) == (gray, "She's already damaged. Holding now would do no more harm")
}

test "with the reserve spent, the warning doesn't say to flood" {
  set_time_limit(300s)
  tab = open_game("/?ship=3")
  pump_for(tab, 6s)
  flood_for(tab, 6s)
  wait(1s)
  pump_for(tab, 6s)
  wait(500ms)
  expect tab.texts(css("#reserve, .advice"))
    == ["0.00 m in reserve", "She's about to swing into a block"]
  expect not is_lamp_green(tab)
  wait(2500ms)
  expect tab.is_visible("Above the blocks")
  wait(1s)
  expect tab.has_text(role(:status), "Her rudder is on block 3")
}

test "flooding ends the warning, and a safe landing that's taken up is named until she touches" {
  set_time_limit(300s)
  tab = lift_third_ship()
  wait(1400ms)
  expect lamp_words(tab) == "The pump is off while the valve is held"
  tab.key_up("f")
  wait(900ms)
  expect lamp_words(tab) == "Hold now for a safe landing"
  tab.key_down("space")
  while tab.is_visible("Above the blocks") {
    expect lamp_words(tab) == "Hold now for a safe landing" and not is_lamp_green(tab)
    wait(100ms)
  }

  tab.key_up("space")
  drain(tab)
  expect tab.is_visible("Safely down") and meters_ahead(gauge(tab, "Landed")).is_near(0.42, 0.05)
}

test "a safe landing isn't offered when being 0.2 s late for it would crush her rudder" {
  set_time_limit(300s)
  tab = open_game()
  wait(300ms)
  pump_for(tab, 6600ms)
  wait(5100ms)
  expect lamp_words(tab) == "A late hold could crush a fitting"
  is_late = each(false, true)
  if is_late { wait(200ms) }
  drain(tab)
  expect tab.is_visible(if is_late { "Crushed rudder" } else { "Safely down" })
  expect meters_ahead(gauge(tab, "Landed")).is_near(if is_late { 1.52 } else { 0.75 }, 0.05)
}
