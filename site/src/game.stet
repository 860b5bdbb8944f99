// The docking that's under way. clock.stet says when to move it.
import ./address
import ./clock
import ./controls
import ./picture/depiction { Depiction }
import ./records
import ./rules/docking { Docking }
import ./rules/fleet { Ship, ShipNumber }
import ./rules/lamp { Advice }
import ./rules/landings { Landing, Spot }
import ./rules/logbook { Entry }
import ./rules/survey { Survey }
import ./scrolling
import ./sound

const wake_seconds = 12.0
const reveal_seconds = 1.2

pub var current = Docking(Ship(first_ship()))
pub var chart = landings.chart(@current.ship)
pub var advice = first_advice()

// Where the ship has lately been, and when.
var footprints = List<(F64, Spot)>()

pub live previous_ship = ShipNumber.of(@current.ship.number - 1)
pub live next_ship = ShipNumber.of(@current.ship.number + 1)
pub live drawn = Depiction(@current)
pub live readings = @current.readings()
pub live damage = @current.damage_shown(@readings)
pub live outcome = @current.outcome()
pub live wake = @footprints.map(((_, spot)) => spot)
pub live forecast = if @current.touch is none { some(landings.forecast(@current)) } else { none }

// This goes from 0 to 1 as the loads are revealed.
pub var revealed = 0.0

// This runs from when the page opened, but not while it's hidden or behind a dialog.
pub var seconds_played = 0.0

// A link can name a ship. Otherwise the player goes on from where the logbook leaves off.
fn first_ship() -> ShipNumber { address.linked_ship() else records.book.next_due() }

// A full dock is too deep for any landing to be in view.
fn first_advice() -> Advice { Advice(@current, @chart, none) }

pub fn bring_in(number: ShipNumber) {
  ship = Ship(number)
  address.name_ship(number)
  start(ship, landings.chart(ship))
}

pub fn start_over() { start(@current.ship, @chart) }

fn start(take ship: Ship, take chart: List<Landing>) {
  clock.skip_to_now()
  controls.release_all()
  @current = Docking(ship)
  @chart = chart
  @advice = first_advice()
  @footprints.clear()
  @revealed = 0.0
  Window.focus("pump")
  scrolling.show_the_top()
}

pub fn light_lamp() {
  if @current.is_dry() { return }
  @advice = @advice.next(
    @current,
    @chart,
    @forecast?.verdict,
    controls.is_pump_held,
    is_flooding: controls.is_valve_held,
  )
}

pub fn advance(seconds: F64) {
  @seconds_played += seconds
  if @current.is_dry() { @revealed = min(@revealed + seconds / reveal_seconds, 1.0) }
  if @current.is_dry() and @current.flow == 0.0 { return }

  (before, damage_before) = (@current, @damage)
  @current.advance(seconds, controls.is_pump_held, is_flooding: controls.is_valve_held)
  if before.touch is none { leave_footprint() }
  sound.of_touches(before, @current)
  sound.of_damage(damage_before, @damage)
  sound.of_water(before, @current, @seconds_played, seconds)
  if not before.is_dry() and @outcome is some(outcome) { finish(outcome) }
}

fn finish(outcome: Survey) {
  records.record(@current.ship.number, Entry {
    verdict: outcome.verdict,
    offset: @current.offset(),
    is_flooded: @current.is_flooded(),
  })

  sound.of_verdict(outcome.verdict)
}

fn leave_footprint() {
  latest = @seconds_played
  @footprints.retain(((time, _)) => latest - time < wake_seconds)
  @footprints.push((latest, @drawn.spot()))
}
