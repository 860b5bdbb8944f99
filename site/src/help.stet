// The dialog that explains the game.
import widgets/dialog
import widgets/shortcuts
import ./commands
import ./rules/docking
import ./words

pub view HelpDialog(on.close) {
  <dialog.Dialog aria-label="How to play" class="reading" on.close={on.close()}>
    <h2 tabindex="-1" autofocus>"How to play"</h2>
    <p>
      "Drain the dock so that the ship comes down on the mark, with her rudder and her other fittings in the gaps between the blocks."
    </p>
    <ol>
      <li>
        <strong>"Calm her. "</strong>
        "The pump draws the water astern, so a burst while she's going ahead is a brake, and the lamp is green for it. The swing slows as the water falls."
      </li>
      <li>
        <strong>"Get close. "</strong>
        "In the sight under the dock, she's the white dot. Stop just above the red ledges, where a fitting would meet a block. Before a burst could take her down to them, the lamp says that she's low, and the rest is for you to judge by the sight."
      </li>
      <li>
        <strong>"Drop her in. "</strong>
        "The dotted line is where she'll go if you hold the pump. Hold it when the line ends on green. If you have a moment to spare, the lamp is green too, and stays so while you hold. On later ships the line is short, so you may have to bring her lower than the lamp will."
      </li>
      <li>
        <strong>"Pump dry. "</strong>
        "Once one end touches, she pivots there and stops swinging. The lamp says how the docking would end. The dry dock shows what each block carries, and is final."
      </li>
      <li>
        <strong>"Or lift her off. "</strong>
        "Hold the flood button, or F, to let water back in, from a reserve of {words.meters(docking.full_reserve)}. The lamp says whether that's enough. Once she floats clear, she swings again. If she'd swing into a block, the lamp warns you, so flood until it stops. Flooding costs no stars, but it mends nothing, and between equal stars the logbook keeps a docking that wasn't flooded."
      </li>
    </ol>
    <div class="keyboard-only"><shortcuts.Sheet commands={commands.all}/></div>
    <footer><button class="primary" on.click={on.close()}>"Close"</button></footer>
  </dialog.Dialog>
}
