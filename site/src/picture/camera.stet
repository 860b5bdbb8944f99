// Where the dock appears on its canvas. The scene is drawn in meters from the floor at the mark.

// `scale` is in pixels for each meter. The others are the edges of what shows, in meters.
pub data Camera { scale: F64, left: F64, right: F64, bottom: F64, top: F64 }

// The ground under the floor is deep enough to chart the loads in.
const ground_depth = 5.0
const least_ground_pixels = 64.0
const headroom = 22.5

// A narrow screen shows little more than the basin, so that the ship is as large as can be. That
// ends at 12 pixels to a meter, since beyond it the loads have labels that need room at each side.
pub fn Camera.new(width: F64, height: F64) -> Camera {
  span = if width <= 660.0 { 55.0 } else { 70.0 }
  scale = min(width / span, height / (ground_depth + headroom))
  bottom = -max(ground_depth, least_ground_pixels / scale)
  right = width / scale / 2.0
  Camera { scale, left: -right, right, bottom, top: bottom + height / scale }
}

// Where the floor at the mark is, in pixels from the canvas's bottom left corner.
pub fn Camera.origin(self) -> (F64, F64) { (-@left * @scale, -@bottom * @scale) }

// A size in meters that's this many pixels on the screen.
pub fn Camera.pixels(self, count: F64) -> F64 { count / @scale }
