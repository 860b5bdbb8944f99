// The title, and the buttons that lie over the sky.
import icons { Icon }
import ./commands { Action }
import ./game
import ./sound

pub view Toolbar() {
  <header>
    <h1>"Down on the Blocks"</h1>
    <div class="tools">
      <Tool label="Previous ship" does={:previous_ship} disabled={game.previous_ship is none}>
        <Icon name={icons.chevron_left}/>
      </Tool>
      <span class="ship-number">"Ship {game.current.ship.number}"</span>
      <Tool label="Skip to the next ship" does={:next_ship} disabled={game.next_ship is none}>
        <Icon name={icons.chevron_right}/>
      </Tool>
      <Tool label="Start over" does={:start_over}><Icon name={icons.rotate_ccw}/></Tool>
      <Tool label="Logbook" does={:logbook}><Icon name={icons.book_open}/></Tool>
      <Tool
        label={if sound.is_on { "Turn the sound off" } else { "Turn the sound on" }}
        does={:sound}
      >
        <Icon name={if sound.is_on { icons.volume_2 } else { icons.volume_x }}/>
      </Tool>
      <Tool label="How to play" does={:help}><Icon name={icons.circle_question_mark}/></Tool>
    </div>
  </header>
}

view Tool(label: Str, does: Action, children: view(), ...button) {
  <button ... class="ghost icon" aria-label={label} data-tip={label} on.click={commands.run(does)}>
    children()
  </button>
}
