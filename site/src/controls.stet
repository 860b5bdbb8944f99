// The pump and the flood valve each work for as long as any key, finger or mouse button holds them.
import ./game

pub type Control = pump | valve

// A key goes by its place on the keyboard, since Shift or Alt can change its name while it's down.
pub type Grip = key(Text) | pointer(Int)

var grips = Map<Grip, Control>()

pub live is_valve_held = @grips.any((_, held) => held == :valve)

// While the valve is held, the pump counts as let go.
pub live is_pump_held = @grips.size > 0 and not @is_valve_held

// The docking is first played up to the moment of each change, so that the frames don't affect how
// long a hold lasts.
fn regrip(moment: F64, take grips: Map<Grip, Control>) {
  if grips == @grips { return }
  game.play_until(moment)
  @grips = grips
  game.light_lamp()
}

fn hold(moment: F64, grip: Grip, control: Control) {
  var more = copy @grips
  more[grip] = control
  regrip(moment, more)
}

pub fn release(moment: F64, grip: Grip) {
  var fewer = copy @grips
  _ = fewer.swap_remove(grip)
  regrip(moment, fewer)
}

pub fn is_held_by(grip: Grip) -> Bool { @grips.has(grip) }

pub fn release_all() { regrip(game.now(), Map<Grip, Control>()) }

// A key that repeats doesn't take hold again of what was let go for it.
pub fn hold_by_key(control: Control, event: KeyEvent) {
  if not event.repeat { hold(event.time_stamp, :key(event.code), control) }
}

pub fn hold_by_pointer(control: Control, event: PointerEvent) {
  if event.button == 0 { hold(event.time_stamp, :pointer(event.id), control) }
}

// A key that's let go in another window is never reported.
task release_when_away {
  loop {
    await Window.wait_for(["blur"])
    release_all()
  }
}
