// The docking that's under way, and the frame loop that moves it.
import router
import ./commands
import ./controls
import ./records
import ./rules/docking { Docking }
import ./rules/fleet { Ship, ShipNumber }
import ./rules/lamp { Advice }
import ./rules/landings { Spot }
import ./rules/logbook { Entry }
import ./rules/survey { Survey }
import ./sound

const wake_seconds = 12.0
const reveal_seconds = 1.2
const stroke_seconds = 0.15

pub var current = Docking(Ship(first_ship()))
pub var chart = landings.chart(@current.ship)
pub var advice = first_advice()

// Where the ship has lately been, and when.
var footprints = List<(F64, Spot)>()

pub live previous_ship = ShipNumber.of(@current.ship.number - 1)
pub live next_ship = ShipNumber.of(@current.ship.number + 1)
pub live drawn = @current.between_steps()
pub live pose = @drawn.pose()
pub live readings = @current.readings()
pub live outcome = @current.outcome()
pub live wake = @footprints.map(((_, spot)) => spot)
pub live forecast = if @current.touch is none { some(landings.forecast(@current)) } else { none }

// This goes from 0 to 1 as the loads are revealed.
pub var revealed = 0.0

// The seconds since the page opened, leaving out any while it was hidden or behind a dialog.
pub var clock = 0.0

// A link can name a ship. Otherwise the player goes on from where the logbook leaves off.
fn first_ship() -> ShipNumber { linked_ship() else records.book.next_due() }

fn linked_ship() -> ShipNumber? { ShipNumber.of(try router.query("ship")?.to_int()) }

// A full dock is too deep for any landing to be in view.
fn first_advice() -> Advice { Advice(@current, @chart, none) }

// Back and Forward can change the address without loading the page again.
task follow_the_address {
  restart on router.url

  if linked_ship() is some(number) and number != @current.ship.number {
    commands.close_popup()
    bring_in(number)
  }
}

pub fn bring_in(number: ShipNumber) {
  @current = Docking(Ship(number))
  @chart = landings.chart(@current.ship)
  router.replace("?ship={number}")
  start_over()
}

pub fn start_over() {
  @current = Docking(@current.ship)
  @advice = first_advice()
  @footprints.clear()
  @revealed = 0.0
  controls.release_all()
  Window.focus("pump")
}

task run_frames {
  var last_frame = await Window.next_frame()
  loop {
    now = await Window.next_frame()

    // A hidden tab gets no frames, so a long gap counts as a short one.
    seconds = min(now - last_frame, 100.0) / 1000.0
    last_frame = now
    if commands.popup is not none { continue }
    @clock += seconds
    advance(seconds)
  }
}

fn advance(seconds: F64) {
  if @current.is_dry() { @revealed = min(@revealed + seconds / reveal_seconds, 1.0) }
  if @current.is_dry() and @current.flow == 0.0 { return }

  (was_afloat, was_dry) = (@current.touch is none, @current.is_dry())
  (struck_before, crushed_before) = (@current.struck.size, crushed_count())
  (touches_before, was_filling) = (@current.touch_count, @current.is_filling)
  (is_pumping, is_flooding) = (controls.is_pump_held, controls.is_valve_held)
  @current.advance(seconds, is_pumping, is_flooding: is_flooding)
  @advice =
    @advice.next(@current, @chart, @forecast?.verdict, is_pumping, was_flooding: is_flooding)
  if was_afloat { leave_footprint() }
  for _ in touches_before..@current.touch_count { sound.thud() }
  for _ in struck_before..@current.struck.size { sound.crunch() }
  if crushed_count() > crushed_before { sound.crunch() }

  is_stroke = @clock.floor_mod(stroke_seconds) < seconds
  if @current.flow > 0.0 and is_stroke { sound.chug(@current.flow) }
  if @current.is_filling and (is_stroke or not was_filling) { sound.gurgle(@clock) }

  if not was_dry and @outcome is some(outcome) { finish(outcome) }
}

fn crushed_count() -> Int { @readings.count(reading => reading.state == :crushed) }

fn finish(outcome: Survey) {
  records.record(@current.ship.number, Entry {
    verdict: outcome.verdict,
    offset: @current.offset(),
    is_flooded: @current.is_flooded(),
  })

  sound.ring(outcome.verdict)
}

fn leave_footprint() {
  now = @clock
  @footprints.retain(((time, _)) => now - time < wake_seconds)
  @footprints.push((now, landings.spot_of(@drawn)))
}
