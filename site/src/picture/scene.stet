// Puts the picture of the dock together, from back to front.
import ../rules/survey { Reading, Survey }
import ./basin
import ./blocks
import ./camera { Camera }
import ./depiction { Depiction }
import ./fittings
import ./guides
import ./harbor
import ./loads
import ./pen { Pen }
import ./pump_house
import ./vessel
import ./water

// `time` is in seconds, and moves only the scenery.
pub fn draw(pen: Pen, drawn: Depiction, readings: [Reading], time: F64) {
  claim blocks.draw(readings: readings) called
  claim fittings.draw(pose: drawn.pose, struck: drawn.crushed_fittings) called

  camera = Camera(pen.width, pen.height)
  pen.moved(camera.origin(), camera.scale, () => {
    harbor.draw(pen, camera, harbor.sky_for(drawn.ship.number), time)
    basin.draw_far_wall(pen)
    water.draw_behind(pen, drawn, time)
    guides.draw_in_dock(pen, camera, drawn.ship.berth)
    blocks.draw(pen, readings)
    vessel.draw(pen, drawn.ship, drawn.pose, drawn.crushed_fittings, time)
    water.draw_in_front(pen, drawn, time)
    guides.draw_pivot(pen, camera, drawn)
    basin.draw_section(pen, camera)
    pump_house.draw(pen, camera, drawn, time)
    if not drawn.is_dry() { guides.draw_captions(pen, camera, drawn.ship.berth) }
  })
}

// This goes over the rest once the dock is dry.
pub fn draw_outcome(pen: Pen, drawn: Depiction, outcome: Survey, progress: F64) {
  claim loads.draw(pose: drawn.pose, survey: outcome) called

  camera = Camera(pen.width, pen.height)
  pen.moved(
    camera.origin(),
    camera.scale,
    () => loads.draw(pen, camera, drawn.ship.berth, drawn.pose, outcome, progress),
  )
}
