// The panel under the picture, with the ship's particulars, the gauges and the controls.
import ./controls { Control }
import ./game
import ./picture/colors
import ./records
import ./report
import ./rules/lamp { Advice }
import ./rules/landings
import ./rules/slosh
import ./rules/units { tonne }
import ./stage { Sight }
import ./words

pub view Panel() {
  <div class="panel">
    <section class="particulars">
      <ShipHeading/>
      if game.outcome is some(outcome) { <report.Totals survey={outcome}/> } else { <Gauges/> }
    </section>
    <Sight/>
    <section class="controls">
      if game.outcome is some(outcome) {
        <report.Summary survey={outcome}/>
        <Choices is_undamaged={outcome.verdict.stars >= 2}/>
      } else {
        <p role="status">{words.progress(game.current, game.readings)}</p>
        <Levers/>
        <Lamp/>
      }
    </section>
  </div>
}

view ShipHeading() {
  live ship = game.current.ship
  live weight = words.with_unit("{@ship.berth.hull.weight / tonne}", "t")

  <hgroup>
    <h2>{@ship.name}</h2>
    <p>"{@weight} {@ship.rig.label} · {words.meters(@ship.berth.leeway)} of leeway"</p>
    if records.book.best.get(@ship.number) is some(best) {
      <p class="best">"Your best " <report.Stars count={best.verdict.stars}/></p>
    }
  </hgroup>
}

view Gauges() {
  <dl class="gauges">
    <div><dt>"Water"</dt><dd>{words.depth(game.current.level)}</dd></div>
    <div>
      <dt>"One swing takes"</dt>
      <dd>{words.with_unit(slosh.period(game.current.depth()).to_fixed(1), "s")}</dd>
    </div>
    <div><dt>"Position"</dt><dd>{words.position(game.drawn.pose.offset)}</dd></div>
    if game.current.touch is none {
      <div>
        <dt>"Above the blocks"</dt>
        <dd>{words.meters(landings.clearance(game.current.ship.berth, game.current.pose()))}</dd>
      </div>
    } else {
      <div>
        <dt>"On the blocks"</dt><dd>{words.tonnes(game.readings.sum(reading => reading.load))}</dd>
      </div>
    }
  </dl>
}

// These take the pump's place, so they wait a moment in case it's still being tapped.
view Choices(is_undamaged: Bool) {
  live is_waiting = game.revealed < 1.0

  <div class="choices">
    <button class.primary={not is_undamaged} disabled={@is_waiting} on.click={game.start_over()}>
      "Try again"
    </button>
    if game.next_ship is some(number) {
      <button class.primary={is_undamaged} disabled={@is_waiting} on.click={game.bring_in(number)}>
        "Next ship"
      </button>
    }
  </div>
}

view Levers() {
  <div class="levers">
    <Lever id="pump" works={:pump} label="Hold to pump" aria-pressed={controls.is_pump_held}>
      <small class="keyboard-only">"or hold Space"</small>
    </Lever>
    <Lever
      id="valve"
      works={:valve}
      label="Hold to flood"
      aria-pressed={controls.is_valve_held}
      aria-describedby="reserve"
    >
      <small class="keyboard-only">"or hold F"</small>
      <small id="reserve">"{words.depth(game.current.reserve)} in reserve"</small>
    </Lever>
  </div>
}

view Lever(works: Control, label: Str, children: view(), ...button) {
  // The empty on.pointermove keeps the pointer's events coming here if it slides off the button.
  <button
    ...
    class="lever {works.name}"
    aria-label={label}
    on.pointerdown={controls.hold_by_pointer(works, event)}
    on.pointermove={}
    on.keydown.enter={controls.hold_by_key(works, event)}
    on.contextmenu.prevent={}
  >
    <strong>{label}</strong>
    children()
  </button>
}

view Lamp() {
  <p class="advice" style.color={lamp_color(game.advice)}>{words.lamp(game.advice, game.damage)}</p>
}

fn lamp_color(advice: Advice) -> Literal {
  if advice.is_green() { return colors.of_verdict(:textbook) }
  if advice is :warns(_) { return colors.of_verdict(:fitting_crushed) }
  if advice is :lands(verdict) { colors.of_verdict(verdict) } else { colors.faint }
}
