// What the page's tests do as a player, and how they read the page.
import test_tabs { BrowserTab, TestColor, becomes_true, css, open_blank_tab, wait }
import ./speaker { Speaker, Tone }

// A test that uses this hears the game through `Speaker.play.calls`.
pub data Ear {}

pub Ear is Speaker {
  fn play(self, _tone: Tone) {}

  fn hush(self) {}
}

// Ten frames a second are quick to test, and put a frame at the end of each tenth that's waited.
pub fn open_game(address: Str = "/", frame_rate: Int = 10, has_touch: Bool = false) -> BrowserTab {
  tab = open_blank_tab()
  if has_touch { tab.add_touch_screen() }
  tab.set_frame_rate(frame_rate)
  tab.visit(address)
  tab
}

pub fn pump_for(tab: BrowserTab, time: Duration) {
  tab.key_down("space")
  wait(time)
  tab.key_up("space")
}

pub fn flood_for(tab: BrowserTab, time: Duration) {
  tab.key_down("f")
  wait(time)
  tab.key_up("f")
}

// Her number, and then her name.
pub fn ship_shown(tab: BrowserTab) -> List<Text> {
  tab.texts(css(".ship-number, .panel hgroup h2"))
}

// The depth of water, and then the reserve.
pub fn water(tab: BrowserTab) -> Text {
  "{gauge(tab, "Water")}, {tab.texts(css("#reserve")).join("")}"
}

pub fn gauge(tab: BrowserTab, label: Str) -> Text {
  index = tab.texts(css(".gauges dt")).find(label) else panic("there's no gauge for {label}")
  tab.texts(css(".gauges dd"))[index]
}

// The number that a text such as "9.50 m" begins with.
pub fn number_in(text: Str) -> F64 {
  text.cut(' ').0.to_float() else panic("there's no number in {text}")
}

// A place such as "1.94 m astern", which is -1.94.
pub fn meters_ahead(place: Str) -> F64 {
  number_in(place) * if place.ends_with("astern") { -1.0 } else { 1.0 }
}

// The ship's name, the gauges, the reserve, the status, the lamp, and any buttons that are waiting.
pub fn readouts(tab: BrowserTab) -> List<Text> {
  tab.texts(css(".panel hgroup h2, .gauges dd, #reserve, .controls p, .choices :disabled"))
}

pub fn lamp_words(tab: BrowserTab) -> Text { tab.texts(css(".advice")).join("") }

pub fn is_pumping(tab: BrowserTab) -> Bool {
  wait(500ms)
  before = gauge(tab, "Water")
  wait(300ms)
  gauge(tab, "Water") != before
}

// The lamp speaks of pumping dry just while she's aground.
pub fn is_aground(tab: BrowserTab) -> Bool { tab.has_text(css(".advice"), "Pumping dry would") }

// A color as the page's code writes it, such as "#4be39a".
pub fn hex(color: TestColor) -> Text { "#{color.r.hex(2)}{color.g.hex(2)}{color.b.hex(2)}" }

// The color of a canvas at a point in pixels from its top left corner.
pub fn color_of(tab: BrowserTab, canvas: Str, x: F64, y: F64) -> Text {
  hex(tab.color_at(css(canvas), x, y))
}

// At this size the picture has 20 pixels to a meter, and its floor is 100 pixels from the bottom.
pub fn open_to_scale(address: Str = "/") -> BrowserTab {
  tab = open_game(address)
  tab.resize(1400, 900)
  tab
}

// The pixel that's this many meters ahead of the mark and above the floor, after `open_to_scale`.
pub fn scene_point(tab: BrowserTab, ahead: F64, up: F64) -> (F64, F64) {
  (700.0 + 20.0 * ahead, tab.bounding_box(css("#scene")).height - 100.0 - 20.0 * up)
}

pub fn scene_color(tab: BrowserTab, ahead: F64, up: F64) -> TestColor {
  (x, y) = scene_point(tab, ahead, up)
  tab.color_at(css("#scene"), x, y)
}

// Three bursts against the first ship's swing, after which the lamp promises a textbook landing.
pub fn calm_first_ship(tab: BrowserTab) {
  wait(2s)
  for (burst, pause) in [(2s, 2200ms), (2200ms, 2400ms), (2400ms, 2400ms)] {
    pump_for(tab, burst)
    wait(pause)
  }
}

// Pumps the dock dry, and waits for the loads to be revealed.
pub fn drain(tab: BrowserTab) {
  tab.key_down("space")
  expect becomes_true(20s, () => tab.is_visible("Block by block"))
  tab.key_up("space")
  wait(1400ms)
}

// Holding the pump from this moment swings the first ship's rudder into the side of block 3.
pub fn crush_first_rudder(tab: BrowserTab) {
  wait(700ms)
  drain(tab)
}

// She touches 0.83 m astern, and is pumped on for a while. Block 5 is crushed within 11.6 s.
pub fn drop_first_ship_late(tab: BrowserTab, pumping: Duration) {
  wait(1800ms)
  pump_for(tab, pumping)
  wait(1s)
}

// She's dropped late, lifted off, and landed 0.02 m ahead.
pub fn land_first_ship_twice(tab: BrowserTab) {
  drop_first_ship_late(tab, 9s)
  flood_for(tab, 2s)
  drain(tab)
}
