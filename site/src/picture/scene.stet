// Puts the picture of the dock together, from back to front.
import ../rules/contact { Pose }
import ../rules/docking { Docking }
import ../rules/survey { Reading }
import ./basin
import ./blocks
import ./camera { Camera }
import ./pen { Pen }
import ./vessel
import ./water

// `time` is in seconds, and moves only the scenery.
pub fn draw(pen: Pen, docking: Docking, pose: Pose, readings: [Reading], time: F64) {
  camera = Camera(pen.width, pen.height)
  pen.moved(camera.origin(), camera.scale, () => {
    pen.box(camera.left, 0, 2.0 * camera.right, camera.top, "#7fb2c9")
    basin.draw_far_wall(pen)
    water.draw_behind(pen, docking, time)
    blocks.draw(pen, readings)
    vessel.draw(pen, docking.ship, pose)
    water.draw_in_front(pen, docking, time)
    basin.draw_section(pen, camera)
  })
}
