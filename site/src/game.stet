// The docking that's under way, and the frame loop that moves it.
import ./pump
import ./rules/docking { Docking }
import ./rules/fleet { Ship }
import ./rules/landings { Spot }
import ./rules/survey { Survey }

const wake_seconds = 12.0

pub var current = Docking(Ship(1))
pub var chart = landings.chart(Ship(1))

// Where the ship has lately been, and when.
var footprints = List<(F64, Spot)>()

pub live pose = @current.pose()
pub live readings = Survey(@current.ship.berth, @pose).readings
pub live wake = @footprints.map(((_, spot)) => spot)
pub live forecast = if @current.touch is none { some(landings.forecast(@current)) } else { none }

// The seconds since the page opened, which move the scenery.
pub var scenery_time = 0.0

task run_frames {
  var last_frame = await Window.next_frame()
  loop {
    now = await Window.next_frame()

    // A hidden tab gets no frames, so a long gap counts as a short one.
    seconds = min(now - last_frame, 100.0) / 1000.0
    last_frame = now
    @scenery_time += seconds
    advance(seconds)
  }
}

fn advance(seconds: F64) {
  was_afloat = @current.touch is none
  @current.advance(seconds, pump.is_held)
  if was_afloat { leave_footprint() }
}

fn leave_footprint() {
  now = @scenery_time
  @footprints.retain(((time, _)) => now - time < wake_seconds)
  @footprints.push((now, landings.spot_of(@current)))
}
