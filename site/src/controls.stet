// The pump and the flood valve each work for as long as any key, finger or mouse button holds them.
import ./clock

pub type Control = pump | valve

// A key goes by its place on the keyboard, since Shift or Alt can change its name while it's down.
pub type Grip = key(Text) | pointer(Int)

var grips = Map<Grip, Control>()

pub live is_valve_held = @grips.any((_, held) => held == :valve)

// While the valve is held, the pump counts as let go.
pub live is_pump_held = @grips.size > 0 and not @is_valve_held

fn regrip(moment: Duration, take grips: Map<Grip, Control>) {
  // Each change counts from its own moment. No test can tell, since a test's browser draws a frame
  // just before every press.
  claim if grips != old @grips { clock.change_at(moment: moment) called }

  if grips != @grips { clock.change_at(moment, () => @grips = grips) }
}

fn hold(moment: Duration, grip: Grip, control: Control) {
  var more = copy @grips
  more[grip] = control
  regrip(moment, more)
}

fn release(moment: Duration, grip: Grip) {
  var fewer = copy @grips
  _ = fewer.swap_remove(grip)
  regrip(moment, fewer)
}

pub fn is_held_by(grip: Grip) -> Bool { @grips.has(grip) }

pub fn release_all() { regrip(clock.now(), Map<Grip, Control>()) }

// A key that repeats doesn't take hold again of what was let go for it.
pub fn hold_by_key(control: Control, event: KeyEvent) {
  if not event.repeat {
    hold(clock.moment_of(event.time_stamp), :key(event.code), control)
  }
}

pub fn hold_by_pointer(control: Control, event: PointerEvent) {
  if event.button == 0 {
    hold(clock.moment_of(event.time_stamp), :pointer(event.id), control)
  }
}

pub fn release_key(event: KeyEvent) { release(clock.moment_of(event.time_stamp), :key(event.code)) }

pub fn release_pointer(event: PointerEvent) {
  release(clock.moment_of(event.time_stamp), :pointer(event.id))
}

// A key that's let go in another window is never reported.
task release_when_away {
  loop {
    await Window.wait_for(["blur"])
    release_all()
  }
}
