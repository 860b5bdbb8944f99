# Down on the Blocks

A game for one button. Drain a dry dock in bursts, so that a drifting ship settles on her blocks with
her rudder in the gap that was left for it. It's written in Stet, whose pages are experimental, and
it has been tried only in Chromium.

    stet run --watch    # serves it at http://127.0.0.1:8080
    stet test           # runs the tests; those of the page need Chromium
    stet prove          # proves the claims

## How to play

Hold the big button, either picture or Space to pump. The pump draws the water astern, so a burst
while the ship is going ahead calms her. Her swing slows as the water falls, and no water goes back.

The sight under the dock shows her as a dot, over ground that's colored by how each landing would
end. Its dotted line is where she'll go if you hold the pump. Once one end touches, she pivots there.
Pump the dock dry to see what every block carries.

| Stars | Verdict |
|-|-|
| 3 | Nothing is crushed, and no block carries more than 80% of its rating |
| 2 | Nothing is crushed |
| 1 | A block carries more than its rating, and is crushed |
| 0 | A fitting, such as the rudder, is on a block, and is crushed |

There are 500 ships, each made from her number, so a link such as `?ship=12` always gives the same
one. Over the first dozen the gaps narrow, the swing grows and the dotted line shortens. Your best
docking of each is kept in the browser. `?` lists the keys. Space is the pump's while there's water
in the dock, so use Enter to press another button.

## The rules that it keeps

These are proved, for any hull and any pose, short of numbers so large that they overflow.

- **Only blocks that touch the hull carry weight.** A block has a load just if the keel or a fitting
  is pressed into it. That's judged at the point of each that's nearest the block's middle.
- **Each block is reported exactly once,** as clear if it doesn't touch, as crushed if its load is
  over its rating, and otherwise as loaded.
- **The verdict comes from those loads and contacts,** as in the table above. There's none until the
  dock is dry.
- **Landing near the mark spares every fitting.** No block is laid within a ship's leeway of one,
  and the leeway is at least half a meter. That she can stand there is tested, as it says below.
- The water never rises, and a ship that has touched a block doesn't move along the dock again.
- Writing in the logbook never costs a ship a star, or changes another ship's entry.

These are only tested.

- **Every ship has a resting position that spares her fittings.** Each of the 500 is stood on the
  mark and at both ends of her leeway. Her blocks carry her weight to within 50 kg, and her fittings
  are clear of the floor. Each is also docked for three stars by a simulated pilot, with the pump alone.
- The sizes of the loads, the pose that balances them, and the pivot.
- The swing, which follows the law for a long wave in shallow water, at 2.8 times its real speed.
- Finding the first touch, and the sight's colors and forecast.
- The controls, and what the page shows. Tests read back the gauges, the tables, and pixels of both
  pictures. No test listens to the sound.

The brief left some things open, and they were decided like this.

- The hull is rigid, and blocks are springs. A crushed block goes on carrying its load.
- A block is judged by the load that it's left with. One that's briefly overloaded while she settles
  isn't crushed.
- A fitting that swings into the side of a block is crushed, and holds the ship there.

## The code

site/src/rules has the rules, with no vars or views. Start at survey.stet for the verdict, and at
docking.stet for the play. site/src/picture draws on the canvases, and the rest of site/src is the
page's state and views.

It uses Stet's look, data tables, dialogs, shortcuts, tooltips and icons. The pump's keys don't go
through widgets/shortcuts, since that reports a press and not a hold.
