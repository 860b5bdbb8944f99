// The docking that's under way, and the frame loop that moves it.
import ./pump
import ./rules/docking { Docking }
import ./rules/fleet { Ship }
import ./rules/landings { Spot }
import ./rules/survey { Reading, Survey }

const wake_seconds = 12.0
const reveal_seconds = 1.2

pub var current = Docking(Ship(1))
pub var chart = landings.chart(Ship(1))

// Where the ship has lately been, and when.
var footprints = List<(F64, Spot)>()

pub live pose = @current.pose()
pub live readings = readings_now()
pub live outcome = @current.outcome()
pub live wake = @footprints.map(((_, spot)) => spot)
pub live forecast = if @current.touch is none { some(landings.forecast(@current)) } else { none }

// This goes from 0 to 1 as the loads are revealed.
pub var revealed = 0.0

// A block can be overloaded for a moment as she settles, but it's judged by what it's left with.
fn readings_now() -> List<Reading> {
  now = Survey(@current.ship.berth, @pose).readings
  touch = @current.touch else return now
  at_rest = @current.ship.survey_at(touch.offset).readings
  List.filled_by(now.size, i => {
    is_passing = now[i].state == :crushed and at_rest[i].state != :crushed
    if is_passing { Reading { ..now[i], state: :loaded } } else { now[i] }
  })
}

// The seconds since the page opened, which move the scenery.
pub var scenery_time = 0.0

pub fn start_over() {
  @current = Docking(@current.ship)
  @footprints.clear()
  @revealed = 0.0
  pump.release_all()
  Window.focus("pump")
}

task run_frames {
  var last_frame = await Window.next_frame()
  loop {
    now = await Window.next_frame()

    // A hidden tab gets no frames, so a long gap counts as a short one.
    seconds = min(now - last_frame, 100.0) / 1000.0
    last_frame = now
    @scenery_time += seconds
    advance(seconds)
  }
}

fn advance(seconds: F64) {
  if @current.is_dry() { @revealed = min(@revealed + seconds / reveal_seconds, 1.0) }
  if @current.is_dry() and @current.flow == 0.0 { return }

  was_afloat = @current.touch is none
  @current.advance(seconds, pump.is_held)
  if was_afloat { leave_footprint() }
}

fn leave_footprint() {
  now = @scenery_time
  @footprints.retain(((time, _)) => now - time < wake_seconds)
  @footprints.push((now, landings.spot_of(@current)))
}
