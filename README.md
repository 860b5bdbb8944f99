# Down on the Blocks

A game for a pump and a valve. Drain a dry dock in bursts, so that a drifting ship settles on her blocks with
her rudder in the gap that was left for it. It's written in Stet, whose pages are experimental, and
it has been tried only in Chromium.

    stet run --watch    # serves it at http://127.0.0.1:8080
    stet test           # runs the tests; those of the page need Chromium
    stet prove          # proves the claims

After changing the lamp, the pump or the swing, also run slow/followers.stet, as its first lines say.

## How to play

Hold the big button, either picture or Space to pump. The pump draws the water astern, so a burst
while the ship is going ahead calms her. Her swing slows as the water falls.

The sight under the dock shows her as a dot, over ground that's colored by how each landing would
end. Its dotted line is where she'll go if you hold the pump. Once one end touches, she pivots there.
Pump the dock dry to see what every block carries.

The lamp is green for a burst that calms her, and for a hold that the dotted line shows ending in a
textbook landing. It's blue for a safe one. It allows for a player who's a quarter of a second late. So
it says that she's low before a burst could leave her where she'd swing into a block. And where a late
hold could crush a fitting, it says so in place of offering a landing, or of "no more harm". Once you
take up its promise, it stays green while you hold, and a safe landing stays named. A late hold can
still cost stars, and on later ships the lamp may leave her afloat for you to land.

If she's afloat with the pump let go, and a fitting would meet a block within 5 s if you held nothing,
the lamp is red and says "Flood now, or she'll swing into a block". With the reserve spent, it says
"She's about to swing into a block". That shows while the valve is held too, after any damage, and
gives way only to a textbook or a safe landing.

The same presses at the same moments give the same docking at any frame rate. While you keep the pump
held, the dotted line ends in one place once it has reached the ground, and she lands there.

However a docking starts, it starts with the top of the page in view.

| Stars | Verdict |
|-|-|
| 3 | Nothing is crushed, and no block carries more than 80% of its rating |
| 2 | Nothing is crushed |
| 1 | A block is crushed, by more than its rating, at this touch or an earlier one |
| 0 | A fitting, such as the rudder, has met a block, and is crushed |

### Block by block

Once the dock is dry, a table has a row for each block that's loaded, however lightly, or crushed. Each
row has its block's number in the picture. The clear blocks are named on one line above it, as in
"Clear: blocks 1, 2 and 20–24." Their numbers rise, and three or more in a run make a range, which is
never split when the line wraps. Sorting the table doesn't change the line, and "see each one" leads
to both.

### The flood valve

Hold the smaller button, or F, to let water back in at 0.50 m a second. The pump counts as let go
meanwhile. Each docking has a reserve of 3.00 m, which only pays for water that comes in, and which
pumping doesn't refill. Nothing comes in at 9.50 m, or once the dock is dry.

A grounded ship pivots back as the water rises, and lifts as soon as she'd float clear of every block
where she lies. She swings on from that spot, from rest, and may touch any number of times.

Flooding costs no stars, but it mends nothing. A crushed fitting stays crushed, and so does a block that
has been shown crushed, and both count in the verdict. The verdict says what was crushed at an earlier
touch. A block that she's lifted off before it's shown crushed is unharmed.

Aground, the lamp says how the docking would end if it were pumped dry, and whether the reserve can
still lift her. It isn't green while the valve is held, and that ends a promise. Once anything is
crushed it says so, and offers no textbook or safe landing. The sight keeps its colors.

A docking in which any water came in is marked "flooded". In the logbook more stars win, then an
unflooded docking, and then the nearer. An entry that was saved before there was a valve is unflooded.

### Ships and the logbook

There are 500 ships, each made from her number, so a link such as `?ship=12` always gives the same
one. Over the first dozen the gaps narrow, the swing grows and the dotted line shortens. Your best
docking of each is kept in the browser. `?` lists the other keys. Space is the pump's while there's water
in the dock, so use Enter to press another button.

If the saved logbook is damaged, every entry that can be read is kept. The logbook says that some or
all of it couldn't be read, until the next result is saved.

While the tab is hidden, the docking stands still.

While the help or the logbook is open, the docking stands still and is silent. It goes on from that
moment when the dialog closes, with the pump and the valve let go. Going Back to another ship closes
the dialog.

## The rules that it keeps

A fitting is a part that hangs below the keel, such as the rudder. The mark is where a ship is meant
to come down, and her leeway is how far from it she may land without harm to her fittings.

These are proved. The fourth is shown by trying all 500 ships. The rest hold for any hull, however she
lies, short of numbers so large that they overflow. No proof covers what the page hands to these rules,
or how their answers look on the screen. Those are only tested.

- **Only blocks that touch the hull carry weight.** A block has a load just if the keel or a fitting
  is pressed into it. That's judged at the point of each that's nearest the block's middle.
- **Each block is reported exactly once,** with its own load. It's crushed if that load is over its
  rating, or if it was shown crushed before. Otherwise it's loaded if it touches her, and clear if it
  doesn't. While she settles, an overloaded block is shown crushed only if it would still be overloaded
  in the dry dock. So without the valve, the verdict judges each block by its last load alone.
- **The verdict comes from those loads and contacts,** and earns the stars in the table above. There's
  none until the dock is dry. It's for the place where she last touched, and counts whatever was crushed
  on the way. Working out her height and tilt there is only tested.
- **Every ship has a resting position that spares her fittings.** On the mark, her blocks carry her
  weight to within 50 kg, centered within 2 mm of where it acts, and no fitting touches a block or
  the floor. Anywhere in her leeway, she has a block under her keel on each side of her weight.
- **Landing near the mark crushes no fitting.** No block is laid within a ship's leeway of a fitting,
  and the leeway is at least half a meter.
- **No touch is missed at a step, or made up.** After each step of 1/120 s, she's afloat only if no block
  touches her, and every fitting that's on a block is crushed. She grounds only where the water has
  carried her into a block, and a fitting is crushed only by meeting one. A slight graze between two
  steps can go unnoticed, as the limits below say.
- **Flooding mends nothing.** A crushed fitting stays crushed and leaves no stars. A block that has
  been shown crushed stays crushed and leaves one at most.
- **The water rises only by the valve,** by at most 3.00 m in all in a docking, and never above 9.50 m.
  Every rise comes out of the reserve, and nothing comes into a dry dock. That the reserve is spent on
  nothing else while the valve is held, and how fast the water comes in, are only tested.
- **She never moves along the dock while a block touches her.** She lifts only while water is coming
  in, and only if she's then clear of every block. She swings on from that spot, from rest. That she
  lifts as soon as she'd float, and without a jump, is only tested.
- **The lamp foretells only the landing that the dotted line shows.** If you hold the pump when it
  promises a textbook one, it stays green until you let go, she touches or you hold the valve. It's
  never green while the valve is held, and offers no textbook or safe landing once anything is crushed.
  Aground, it gives the verdict that she'd get if the dock were dry at that moment. That the dotted line
  and the lamp come true is only tested.
- **The lamp offers no landing that fails its trial of a late hold,** unless you're already holding for
  one. A safe landing that you've taken up is named for as long as the dotted line shows it. That the
  trial finds every late hold that would crush a fitting is only tested.
- **The lamp is never green when it warns.** It warns just if she's afloat, the pump is let go, its look
  ahead finds a fitting on a block, and it isn't offering a textbook or a safe landing. It says to flood
  just if there's a reserve. That the look ahead is right is only tested.
- **Each block is in the table or on the line of clear blocks, and never in both.** One that's crushed,
  or carries any weight, has one row, with its own number, place, state and load. Its strain is over
  80%, or over 100%, just if its load is. The exact percentage is only tested. The line has the numbers
  of the rest, in rising order.
- **The picture draws every block and fitting in its state.** In the dry dock it gives each block one
  bar, and each crushed fitting one named flag. Where there's room, it numbers the blocks from 1 and
  writes each one's load.
- **Rounding hides nothing that matters.** A block's load or the water's depth is never rounded down to
  nothing, and a load reads as over the rating just if it is.
- **The logbook keeps the better docking.** A new result never costs a ship a star, or changes another
  ship's entry. Saving the logbook and reading it back are only tested, and a browser can still lose a
  result, as the limits below say.

These are only tested.

- **If you keep the pump held, she lands where the dotted line said, at any frame rate.** Random ships
  are landed with frames of uneven length, and random holds give the very same docking however they're
  cut into frames. The page is played at 2 to 144 frames a second, with a frame just before each press, and
  she's drawn moving evenly at up to 250.
- **A landing that the lamp offers crushes no fitting, even a quarter of a second late.** That's tried
  on random ships near their blocks, whole or damaged, and lifted or not.
- **The lamp warns just if a fitting would meet a block within 5 s,** but for the two landings that it
  gives way to. Random ships are really left alone for that long.
- **Following the green lamp, up to a quarter of a second late, never crushes a fitting.** A follower
  pumps just while it's green, and holds to the end once it promises a textbook landing. The tests
  follow it on all 500 ships, and from random starts, and slow/followers.stet does so for longer and
  with more delays. That promise doesn't cover a ship that has been lifted, which may need more
  flooding, as the warning says. On ships 1 to 6, a follower who begins with a full dock gets two stars
  or three. With more than 7 m of water, the lamp is green just while she's going ahead.
- **Nothing happens to a ship while a dialog is open.** Each is opened at five stages of a docking, and
  the logbook with the valve held.
- **She never jumps as she lifts,** and nor does the water or the sight's dot. Random ships are lifted
  from random landings, and each lifts just where the sight's ground says that she floats.
- The lamp's word on the reserve, and on how the docking would end, is compared with really flooding
  and really pumping dry. The verdict's words name an earlier touch's damage.
- **A damaged entry in the logbook costs no other ship her stars,** even if the text is no longer JSON.
- **A link always gives the same ship.** The tests hold a fingerprint of all 500 and their blocks.
  An address that names a ship names the one in the dock, even after Back or Forward.
- The game finds the pose that balances her. Each ship is stood at 41 places in her leeway, and every
  25 cm as far as the mooring lines reach, and some are stood at random places. On the mark it's the
  pose that's proved. Each is also docked for three stars by a simulated pilot, who has only the pump but
  sees further ahead than the sight does.
- The hull's shape, the sizes of the loads, the pivot, and the weight that the water bears meanwhile.
- The rates of the pump and the valve, and the swing, which follows the law for a long wave in shallow water at 2.8
  times its real speed.
- The sight's colors and forecast.
- The controls, and that the page shows and records the docking that's being played. Tests read back
  the gauges, the tables, the logbook, and pixels of both pictures.
- The wording of the line of clear blocks, for every choice among a dozen blocks. On the page, that it
  fits a window 320 pixels wide, splits no range, and stays as it is when the table is sorted.
- Each fitting makes one crunch as it's crushed, and so do the blocks that give way in a frame. Nothing
  crunches twice, each touch thuds, and water is seen and heard just while it comes in. The tests hear
  which tones are asked for and when, and not how a browser plays them.
- That her name, the gauges and the controls all show, in windows of 12 sizes. A phone that's held
  sideways has her name and the gauges under the picture. Both buttons, the reserve, the lamp and the
  sight show without scrolling in 36 sizes, down to 320 by 568 and 568 by 320, and the buttons don't
  move as the words change.
- That the toolbar and the table fit the window's width, and the toolbar stays off the sight, at 25
  widths from 320 pixels, with a finger and with a mouse. On four small touch screens, a finger on any
  corner of the sight pumps.
- That a docking starts at the top of the page, after a button, a key, the logbook, a link, Back,
  Forward or a reload.
- That the dry dock's flags and labels stay on the picture, in windows from 320 pixels wide.
- That neighboring loads, and the sight's labels, stay apart. In a small picture the loads are squeezed,
  and the sight labels every other meter. The logbook gives a landing just as the gauge did.

## Decisions and limits

The brief left some things open, and they were decided like this.

- The hull is rigid, and blocks are springs. A crushed block goes on carrying its load.
- A block that was crushed at an earlier touch may carry nothing in the end. It isn't clear, so it keeps
  its row, as crushed with 0.0 t, and the line of clear blocks leaves it out. That way the line and the
  table agree with the totals, the picture and the verdict.
- A lone clear block reads "Clear: block 7." If no block is clear, there's no line.
- A block is judged by the load that it's left with. One that's briefly overloaded while she settles
  isn't crushed.
- A fitting that swings into the side of a block is crushed, and holds the ship there.
- A fitting that strikes a block as she pivots is crushed, even if she settles with it lifted clear.
- The keel is judged over a block's middle. So a block that's reported clear can have a corner some
  5 cm inside it.
- Touches are looked for 120 times a second. Between two looks, a fitting can cut a block's corner
  unnoticed, by under 7 cm along the dock and 15 mm in height. Ship 84 does, if she's pumped dry at once.
  The dotted line and the lamp take the same steps, so they overlook just the same grazes.
- A press counts from the step in which it was made. If a busy browser reports it only after a later
  frame, it counts from that frame. A gap of over a second between frames counts as one second.
- Lateness is counted from the frame in which the lamp makes its offer. Under four frames a second,
  an offer can lapse before the next frame shows that.
- A press comes a little after the frame that it answers, and that can move the dotted line off a safe
  landing at the very edge of the blue. The lamp then tells what the line shows.
- The warning is for a fitting that would really meet a block, and not for a near miss.
- A crushed fitting keeps its size, so it can meet a block again and hold her there. The lamp warns of
  that too.
- A pump that's going when the valve is pressed takes its usual moment to run down, and starts again
  if it's still held when the valve is let go. The lamp allows for that water in judging the reserve,
  and may say that she can't be lifted when there'd be under 4 mm to spare.
- The lamp is gray while she's aground. For a damaged ship it's still green for a burst that calms her,
  and says in gray that a good landing "would do no more harm".
- The pump and the valve have to be held, and a click doesn't turn either on. Voice control and some
  screen readers can't hold them.
- The toolbar's buttons are narrower than a finger's usual 44 pixels where there's no room for that. On
  a phone that's held sideways and is under 720 pixels wide, the title is left out to make room.
- F doesn't flood on a Russian keyboard layout.
- The strip of the dock's picture behind the title and the toolbar doesn't pump.
- A finger's first hold is silent, and so is a hold during which M turns on sound that was off as the
  page loaded.
- The logbook is saved as one value, so two windows that go dry within about 5 ms may lose one result.

## The code

site/src/rules has the rules, with no vars or views. Start at survey.stet for the verdict, and at
docking.stet for the play, with the valve's tests in flooding.tests. lamp.stet has the lamp, and
lamp.tests its tests. standing.stet says what it means for a ship to stand on her blocks.
site/src/picture draws on the canvases, and the rest of site/src is the page's state and views.

It uses Stet's look, data tables, dialogs, shortcuts, tooltips and icons. Space and F don't go
through widgets/shortcuts, since that reports a press and not a hold.
