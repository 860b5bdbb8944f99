// The docking that's under way, and the frame loop that moves it.
import browser
import ./address
import ./commands
import ./controls
import ./records
import ./rules/docking { Docking }
import ./rules/fleet { Ship, ShipNumber }
import ./rules/lamp { Advice }
import ./rules/landings { Landing, Spot }
import ./rules/logbook { Entry }
import ./rules/survey { Survey }
import ./scrolling
import ./sound

const wake_seconds = 12.0
const reveal_seconds = 1.2
const stroke_seconds = 0.15

// A longer gap between frames is a freeze, such as a computer's sleep, and counts as this long.
const longest_frame = 1s

// What the lamp offers is good for this long.
const lamp_life = 250ms

pub var current = Docking(Ship(first_ship()))
pub var chart = landings.chart(@current.ship)
pub var advice = first_advice()

// Where the ship has lately been, and when.
var footprints = List<(F64, Spot)>()

pub live previous_ship = ShipNumber.of(@current.ship.number - 1)
pub live next_ship = ShipNumber.of(@current.ship.number + 1)
pub live drawn = @current.between_steps()
pub live pose = @drawn.pose()
pub live readings = @current.readings()
pub live outcome = @current.outcome()
pub live wake = @footprints.map(((_, spot)) => spot)
pub live forecast = if @current.touch is none { some(landings.forecast(@current)) } else { none }

// This goes from 0 to 1 as the loads are revealed.
pub var revealed = 0.0

// The seconds since the page opened, leaving out any while it was hidden or behind a dialog.
pub var clock = 0.0

// The moment that the docking has been played up to, on the clock of the frames and the events.
var played_to = since_loading(now())

// A link can name a ship. Otherwise the player goes on from where the logbook leaves off.
fn first_ship() -> ShipNumber { address.linked_ship() else records.book.next_due() }

// A full dock is too deep for any landing to be in view.
fn first_advice() -> Advice { Advice(@current, @chart, none) }

pub fn bring_in(number: ShipNumber) {
  ship = Ship(number)
  address.name_ship(number)
  start(ship, landings.chart(ship))
}

pub fn start_over() { start(@current.ship, @chart) }

fn start(take ship: Ship, take chart: List<Landing>) {
  @played_to = since_loading(now())
  controls.release_all()
  @current = Docking(ship)
  @chart = chart
  @advice = first_advice()
  @footprints.clear()
  @revealed = 0.0
  Window.focus("pump")
  scrolling.show_the_top()
}

task run_frames {
  @played_to = since_loading(await Window.next_frame())
  loop {
    play_until(await Window.next_frame())
    light_lamp()
  }
}

// A hidden tab gets no frames, and the docking stands still meanwhile.
task skip_hidden_time {
  loop {
    await Window.wait_for(["visibilitychange"])
    @played_to = since_loading(now())
  }
}

// A moment is in milliseconds, as a frame's time and an event's are.
pub fn now() -> F64 { window.performance.now() }

fn since_loading(moment: F64) -> Duration {
  Duration.from_float_seconds(moment / 1000.0) else panic("a moment isn't finite")
}

pub fn play_until(moment: F64) {
  var left = min(since_loading(moment) - @played_to, longest_frame)
  if left <= 0s { return }
  @played_to = since_loading(moment)
  if commands.popup is not none or not Window.is_visible() { return }

  // A press takes up what the lamp offers, so that mustn't grow stale in a long frame.
  while left > lamp_life {
    advance(lamp_life.float_seconds())
    light_lamp()
    left -= lamp_life
  }

  advance(left.float_seconds())
}

pub fn light_lamp() {
  if @current.is_dry() or commands.popup is not none { return }
  @advice = @advice.next(
    @current,
    @chart,
    @forecast?.verdict,
    controls.is_pump_held,
    is_flooding: controls.is_valve_held,
  )
}

fn advance(seconds: F64) {
  @clock += seconds
  if @current.is_dry() { @revealed = min(@revealed + seconds / reveal_seconds, 1.0) }
  if @current.is_dry() and @current.flow == 0.0 { return }

  (was_afloat, was_dry) = (@current.touch is none, @current.is_dry())
  (struck_before, crushed_before) = (@current.struck.size, crushed_count())
  (touches_before, was_filling) = (@current.touch_count, @current.is_filling)
  @current.advance(seconds, controls.is_pump_held, is_flooding: controls.is_valve_held)
  if was_afloat { leave_footprint() }
  for _ in touches_before..@current.touch_count { sound.thud() }
  for _ in struck_before..@current.struck.size { sound.crunch() }
  if crushed_count() > crushed_before { sound.crunch() }

  is_stroke = @clock.floor_mod(stroke_seconds) < seconds
  if @current.flow > 0.0 and is_stroke { sound.chug(@current.flow) }
  if @current.is_filling and (is_stroke or not was_filling) { sound.gurgle(@clock) }

  if not was_dry and @outcome is some(outcome) { finish(outcome) }
}

fn crushed_count() -> Int { @readings.count(reading => reading.state == :crushed) }

fn finish(outcome: Survey) {
  records.record(@current.ship.number, Entry {
    verdict: outcome.verdict,
    offset: @current.offset(),
    is_flooded: @current.is_flooded(),
  })

  sound.ring(outcome.verdict)
}

fn leave_footprint() {
  latest = @clock
  @footprints.retain(((time, _)) => latest - time < wake_seconds)
  @footprints.push((latest, landings.spot_of(@drawn)))
}
