// Puts the picture of the dock together, from back to front.
import ../rules/contact { Pose }
import ../rules/docking { Docking }
import ../rules/survey { Reading, Survey }
import ./basin
import ./blocks
import ./camera { Camera }
import ./fittings
import ./guides
import ./harbor
import ./loads
import ./pen { Pen }
import ./pump_house
import ./vessel
import ./water

// `time` is in seconds, and moves only the scenery.
pub fn draw(pen: Pen, docking: Docking, pose: Pose, readings: [Reading], time: F64) {
  claim blocks.draw(readings: readings) called
  claim fittings.draw(pose: pose, struck: docking.damage.fittings) called

  camera = Camera(pen.width, pen.height)
  pen.moved(camera.origin(), camera.scale, () => {
    harbor.draw(pen, camera, harbor.sky_for(docking.ship.number), time)
    basin.draw_far_wall(pen)
    water.draw_behind(pen, docking, time)
    guides.draw_in_dock(pen, camera, docking.ship.berth)
    blocks.draw(pen, readings)
    vessel.draw(pen, docking.ship, pose, docking.damage.fittings, time)
    water.draw_in_front(pen, docking, time)
    guides.draw_pivot(pen, camera, docking)
    basin.draw_section(pen, camera)
    pump_house.draw(pen, camera, docking, time)
    if not docking.is_dry() { guides.draw_captions(pen, camera, docking.ship.berth) }
  })
}

// This goes over the rest once the dock is dry.
pub fn draw_outcome(pen: Pen, docking: Docking, pose: Pose, outcome: Survey, progress: F64) {
  claim loads.draw(pose: pose, survey: outcome) called

  camera = Camera(pen.width, pen.height)
  pen.moved(
    camera.origin(),
    camera.scale,
    () => loads.draw(pen, camera, docking.ship.berth, pose, outcome, progress),
  )
}
