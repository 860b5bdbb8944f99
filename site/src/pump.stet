// The pump runs for as long as any key, finger or mouse button is holding it.

pub type Grip = key(Text) | pointer(Int)

var grips = Set<Grip>()

pub live is_held = @grips.size > 0

pub fn hold(grip: Grip) { @grips.add(grip) }

pub fn release(grip: Grip) { _ = @grips.swap_remove(grip) }

pub fn is_held_by(grip: Grip) -> Bool { @grips.has(grip) }

pub fn release_all() { @grips = Set<Grip>() }

pub fn hold_by_pointer(event: PointerEvent) {
  if event.button == 0 { hold(:pointer(event.id)) }
}

// A key that's let go in another window is never reported.
task release_when_away {
  loop {
    await Window.wait_for(["blur"])
    release_all()
  }
}
