# Down on the Blocks

This is a game about putting a ship in dry dock. She surges back and forth on the sloshing water,
and you drain the dock in bursts, so that she settles on a row of blocks without crushing anything.
It's a web page written in Stet, whose pages are experimental, and it has been tried only in
Chromium.

A *fitting* is a part that hangs below her keel, such as the rudder, and the blocks leave a gap for
each one. The *mark* is where she's meant to come down. Her *leeway* is how far from the mark she
may land without harm to her fittings. The *sight* is the small picture that magnifies her way down,
and the *lamp* is the colored line of advice beside the pump's button.

## Dock your first ship

Start the game with this command, and open http://127.0.0.1:8080/?ship=1.

    stet run --watch

1. Hold Space while the lamp is green, and let go when it isn't. Each burst calms her and lowers
   her.
2. After a few bursts, the lamp says "Hold now for a textbook landing". Hold Space, and now keep
   holding. The lamp turns gray as she touches.
3. Let go once the dock is dry. You've earned two stars or three, and the picture shows what each
   block carries.

Press R to try again, N for the next ship, or `?` for the help and the other keys.

| Stars | Verdict |
|-|-|
| 3 | It's a *textbook* landing. Nothing is crushed, and no block carries more than 80% of its rating. |
| 2 | It's a *safe* landing, in which nothing is crushed. |
| 1 | A block is crushed, by a load over its rating. |
| 0 | A fitting has met a block, and is crushed. |

## What's proved, and what's only tested

In each rule below, what follows the word **Proved** is proved, but for any part that's said to be
only tested. It holds for any hull, however she lies, short of numbers so large that they overflow.
Everything else is only tested, by worked examples, by random play, or by playing the page in
Chromium. No proof covers what the page hands to the rules, or how their answers look on the screen.
Tests read back its words and pixels, and hear which tones it asks for, but not how a browser plays
them.

## The rules

### The ships

- There are 500 ships, each made from her number, so a link such as `?ship=12` always gives the same
  one. Over the first dozen the gaps narrow, the swing grows and the sight looks less far ahead.
- **Proved,** by trying all 500: every ship has a resting position that spares her fittings. On the
  mark, her blocks carry her weight to within 50 kg, centered within 2 mm of where it acts, and no
  fitting touches a block or the floor. Anywhere in her leeway, she has a block under her keel on
  each side of her weight.
- **Proved:** no block is laid within her leeway of a fitting, and the leeway is at least half a
  meter.
- Every ship can earn three stars by the pump alone, for a simulated pilot who sees further ahead
  than the sight does.

### The pump and the sight

- Hold the big button, either picture or Space to pump. The pump draws the water astern, so a burst
  while she's going ahead calms her.
- Her swing slows as the water falls. It follows the law for a long wave in shallow water, at 2.8
  times the real speed.
- The sight shows her as a dot, over ground that's colored by how each landing would end. It keeps
  those colors when she's damaged.
- Its dotted line is where she'll go if you hold the pump. While you hold, the line ends in one
  place once it has reached the ground, and she lands there.

### The blocks and the verdict

- Once one end touches, she pivots there. The hull is rigid, the blocks are springs, and the water
  bears the rest of her weight. Her height and tilt, and so the sizes of the loads, are only tested.
- **Proved:** no touch is made up, or missed at a step of 1/120 s. She grounds only where the water
  has carried her into a block, and is afloat only if no block touches her. Every fitting that's on
  a block is crushed, and none is crushed in any other way.
- A fitting that swings into the side of a block holds the ship there. One that strikes as she
  pivots is crushed even if she settles with it clear. A crushed fitting keeps its size, so it can
  meet a block again.
- **Proved:** only blocks that touch the hull carry weight. A block has a load just if the keel or a
  fitting is pressed into it, at the point that's nearest the block's middle.
- **Proved:** each block is reported exactly once, with its own load, which a crushed one goes on
  carrying. It's crushed if that load is over its rating, or if it was shown crushed before.
  Otherwise it's loaded if it touches her, and clear if it doesn't. While she settles, an overloaded
  block is shown crushed only if it would still be overloaded in the dry dock. So without the valve,
  only its last load counts.
- **Proved:** the verdict comes from those loads and contacts, and earns the stars in the table
  above. There's none until the dock is dry. It's for the place where she last touched, and counts
  whatever was crushed on the way.

### The flood valve

- Hold the smaller button, or F, to let water back in at 0.50 m a second. Each docking has a reserve
  of 3.00 m, which pays only for water that comes in.
- The pump counts as let go meanwhile. It takes its usual moment to run down, and starts again if
  it's still held when the valve is let go.
- **Proved:** the water rises only by the valve, by at most 3.00 m in a docking, and never above
  9.50 m. Every rise comes out of the reserve, which nothing refills, and nothing comes into a dry
  dock.
- A grounded ship pivots back as the water rises, and lifts as soon as she'd float clear where she
  lies. Nothing jumps as she does, and she may touch any number of times.
- **Proved:** she never moves along the dock while a block touches her. She lifts only while water
  is coming in, and only if she's then clear of every block. She swings on from that spot, from
  rest.
- **Proved:** flooding mends nothing. A crushed fitting stays crushed and leaves no stars. A block
  that has been shown crushed stays crushed and leaves one at most.
- Flooding costs no stars, and a block is unharmed if she's lifted off before it's shown crushed.
  The verdict names what was crushed at an earlier touch, and says "flooded" if any water came in.

### The lamp

The lamp *offers* a landing when it says to hold now, or that holding would do no more harm. Its
offer of a textbook landing is a *promise*. It allows for a player who's a quarter of a second late.

- It's green for a burst that calms her, even if she's damaged. With more than 7 m of water, that's
  just while she's going ahead. It says that she's low before a burst could leave her where she'd
  swing into a block.
- It names the landing that's in view in the sight's colors, which are green for textbook, blue for
  safe, amber for crushed blocks and red for a crushed fitting. **Proved:** that's only ever the
  landing that the dotted line shows.
- No offer crushes a fitting, even if you're late for it, though that can cost stars. Where a late
  hold could crush one, the lamp says so instead. **Proved:** it makes no offer that fails its own
  trial of a late hold, unless you're already holding for one. That the trial misses nothing is only
  tested.
- **Proved:** if you hold the pump on a promise, the lamp stays green until you let go, she touches
  or you hold the valve. Until then too, a safe landing that you hold for is named for as long as
  the dotted line shows it.
- **Proved:** it's never green while the valve is held, and it offers no textbook or safe landing
  once anything is crushed. It then says that she's damaged, and that a good landing "would do no
  more harm", in gray. Those words are only tested.
- If a fitting, whole or crushed, would meet a block within 5 s with nothing held, it warns in red,
  "Flood now, or she'll swing into a block". With the reserve spent, it says "She's about to swing
  into a block". It doesn't warn of a near miss. **Proved:** it warns just if she's afloat, the pump
  is let go or the valve held, its look ahead finds such a meeting, and it isn't offering a textbook
  or a safe landing. It's never green then, and says to flood just if there's a reserve. That the
  look ahead is right is only tested.
- Aground, it's gray, and says how pumping dry would end and whether the reserve can lift her.
  **Proved:** its verdict is the one that she'd get if the dock were dry at that moment.
- Following it as in the example above, on time or late, never crushes a fitting. That doesn't cover
  a ship that has been lifted, which may need more flooding. From a full dock it earns two stars or
  three on ships 1 to 6, but it may leave a later ship afloat for you to land.

### The dry dock's report

- **Proved:** each block is in the table or on the line of clear blocks, and never in both. One
  that's crushed, or carries any weight, has one row, with its own number, place, state and load.
  Its strain is over 80%, or over 100%, just if its load is, though the exact percentage is only
  tested. The line has the numbers of the rest, in rising order.
- A block that was crushed earlier keeps its row even with 0.0 t, so that the table agrees with the
  totals, the picture and the verdict.
- The line is above the table, and reads like "Clear: blocks 1, 2 and 20–24." or "Clear: block 7."
  Three or more in a run make a range, which never splits as the line wraps. If no block is clear,
  there's no line. Sorting the table doesn't change it, and "see each one" leads to both.
- **Proved:** the picture draws every block and fitting in its state. In the dry dock it gives each
  block one bar, and each crushed fitting one named flag. Where there's room, it numbers the blocks
  from 1, as the table does, and writes each one's load.
- **Proved:** a block's load or the water's depth is never rounded down to nothing, and a load reads
  as over the rating just if it is.

### The logbook

- Your best docking of each ship is kept in the browser, and its landing reads just as the gauge
  did. More stars win, then an unflooded docking, and then the nearer. An entry from before there
  was a valve is unflooded.
- **Proved:** a new result never costs a ship a star, or changes another ship's entry. Saving it and
  reading it back are only tested.
- If the saved text is damaged, even so that it's no longer JSON, every entry that can be read is
  kept. The logbook says that some or all of it couldn't be read, until the next result is saved.

### Time, sound and the page

- The same presses at the same moments give the same docking at any frame rate, and she's drawn
  moving evenly.
- **Proved:** each press and release is handed to the game's clock, which plays the time so far
  before it makes a change that it's handed. How much time that is, and what the change does, are
  only tested. No test of the page has a press between two frames, since a test's browser draws a
  frame just before each press.
- The docking stands still while the tab is hidden. While the help or the logbook is open, it stands
  still and is silent, and it goes on afterward with the pump and the valve let go.
- An address that names a ship names the one in the dock, even after Back or Forward. Going Back to
  another ship closes a dialog. However a docking starts, it starts with the top of the page in
  view.
- Space is the pump's while there's water in the dock, so use Enter to press another button.
- Each touch thuds. Each fitting crunches once as it's crushed, and so do the blocks that give way
  in a frame. Water is seen and heard just while it comes in.
- From the smallest phone up, both buttons, the reserve, the lamp and the sight show without
  scrolling, and the buttons don't move as the words change. Her name and the gauges show too, under
  the picture on a phone that's held sideways.
- From 320 pixels wide, the toolbar, the table and its line fit the window, and the dry dock's flags
  and labels stay on the picture. The toolbar stays off the sight, whose corners take a finger.
  Neighboring figures stay apart, so a small picture squeezes its loads, and a small sight labels
  every other meter.

## Limits

- The keel is judged over a block's middle, so a clear block can have a corner some 5 cm inside it.
- Between two steps, a fitting can cut a block's corner unnoticed, by under 7 cm along the dock and
  15 mm in height. Ship 84 does, if she's pumped dry at once. The dotted line and the lamp overlook
  the same grazes.
- A press counts from the step in which it was made, but if a busy browser reports it only after a
  later frame, it counts from that frame. A gap of over a second between frames counts as one
  second.
- Lateness is counted from the frame in which the lamp makes its offer. Under four frames a second,
  an offer can lapse before the next frame shows that.
- A press comes a little after the frame that it answers, which can move the dotted line off the
  very edge of a landing. The lamp then tells what the line shows, or for a promise says "Keep
  holding".
- The lamp allows for the pump's running down when it judges the reserve, and may say that she can't
  be lifted when there'd be under 4 mm to spare.
- The pump and the valve have to be held, and a click turns neither on. Voice control and some
  screen readers can't hold them.
- F doesn't flood on a Russian keyboard layout.
- The strip of the dock's picture behind the title and the toolbar doesn't pump.
- A finger's first hold is silent, and so is a hold during which M turns on sound that was off as
  the page loaded.
- The toolbar's buttons are narrower than a finger's usual 44 pixels where there's no room. On a
  sideways phone under 720 pixels wide, the title is left out.
- The logbook is saved as one value, so two windows that go dry within about 5 ms may lose one
  result.

## The code

    stet test     # runs the tests, of which those of the page need Chromium
    stet prove    # proves the claims

After changing the lamp, the pump or the swing, also run slow/followers.stet, as its first lines
say.

site/src/rules has the rules, with no vars or views. Start at survey.stet for the verdict,
docking.stet for the play and lamp.stet for the lamp. standing.stet says what it means for a ship to
stand on her blocks. site/src/picture draws on the canvases, from a depiction of the docking. The
rest of site/src is the page, in which game.stet holds the docking and clock.stet moves it.

A file's tests are beside it. The valve's are in rules/flooding.tests, and the style sheet's in
layout.tests. They share the helpers in rules/samples.tests, player.tests and fit.tests.

The page uses Stet's look, data tables, dialogs, shortcuts, tooltips and icons. Space and F don't go
through widgets/shortcuts, since that reports a press and not a hold.
