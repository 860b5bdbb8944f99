# Reviews

## 2027-01-09, at 6cc8872

**No bug was found.** Four things are left for the owner to decide, below.

### What was tried

- **The rules, on all 500 ships.** In 75,000 dockings, calm and stirred up, the dotted line and the lamp at
  the touch foretold the verdict, and the blocks carried her weight. In 63,000 with flooding, the lamp was
  right about the reserve, and the verdict blamed the right touch. Each ship stood at every centimeter.
- **Following the lamp** from a full dock, some 22,000 times, at 10 to 144 frames a second, with late starts
  and with delays that vary from press to press. Nothing was crushed.
- **The page, in Chromium.** In 24 random dockings, most of them flooded, each block was in the table or on
  the line just once, and the loads, strains and totals agreed. Also tried were sorting by each column, Try
  again, Back, odd addresses, random clicks and keys, and windows from 320 to 1280 pixels wide.
- **The logbook,** with 500 entries, with a ship listed twice, with a write from another window that it
  hadn't heard of, and with storage full. That last loses the result, and the page says so.
- **The limits that README.md names.** A clear block's corner was at most 5.4 cm inside the keel, and a
  passing overload was at most 105%. A click doesn't work the pump. The loss of a result between two windows
  within 5 ms wasn't reproduced.

### For the owner to decide

Each starts as the ship comes in, and was seen on the page.

1. **"Hold now for a safe landing" can crush a fitting if it's obeyed 0.2 s late.** On ship 1, wait 0.3 s,
   pump 6.6 s and wait 5.1 s, and the lamp says that, in blue. Pumping dry at once earns two stars. Starting
   0.2 s later crushes her rudder, 1.52 m ahead. Over all the ships, about one in eleven of the sampled moments
   with those words crushed a fitting at 0.25 s late. README.md makes its promise only of the green lamp, but
   it also says that the lamp allows for a late player, and the words tell her to hold. Should the blue lamp
   allow for lateness too?
2. **A late hold on the green lamp can crush a block, even on the first six ships.** On ship 3, pump 5 s and
   wait 0.5 s. Then follow the lamp 0.2 s late, which is: wait 1.3 s, pump 0.6 s, wait 0.7 s, pump 0.7 s,
   wait 2.8 s and pump dry. She lands 0.67 m ahead, with a block crushed, for one star. It happened in about
   1% of such takeovers on ships 1 to 6, and never to a follower who began with a full dock. README.md says
   both that "a late hold can still cost stars" and that "on ships 1 to 6 a follower gets two stars or three".
   Is the second meant to cover a player who starts to follow partway down?
3. **On the smallest phones, the Strain column is off the side.** Pump ship 12 dry at 320 by 568, and choose
   "see each one". The table ends at 346 pixels, and at most one digit of each strain shows. It does scroll
   sideways, but little hints at that. It also ends past the window's edge at 576 and 600 pixels wide.
4. **After "Try again" on a small phone, the dock is scrolled out of view.** At 320 by 568, pump ship 1 dry,
   and choose "see each one" and then "Try again". Only the bottom 46 of the picture's 224 pixels show, and
   the toolbar doesn't. The sight and the pump do, so she can still be docked.

## 2027-01-09, a second look, at f28dbf4

**One bug was found,** which is rare. Four more things are left for the owner to decide.

### The bug: on a near miss, the dotted line and the lamp foretell a landing that doesn't come

README.md says that the dotted line "is where she'll go if you hold the pump". So with the pump held
throughout, the line should end in one place, and she should land there. Each of these starts as the ship
comes in, and was seen on the page, with the frames' times set by hand.

| Input | What was foretold | What happened |
|-|-|-|
| Ship 2, at 144 frames a second. Wait 813 frames (5.65 s), and pump dry | The line ends on green for 1.1 s, and then flickers. The lamp warns only of "a late hold" | Two fittings are crushed, 1.44 m ahead, for no stars |
| Ship 84, at 75 frames a second. Pump dry at once | For 1.2 s the lamp flips between "Hold now for a safe landing" and "Holding now would crush a fitting", some 30 times a second. Its last word is "safe" | Three fittings are crushed, 0.88 m astern, for no stars |

At exactly 60 frames a second, that same play of ship 84 earns two stars, 0.51 m ahead, although her path
cuts the corner of a block between two steps. So README.md's heading "No touch is missed" says more than the
sentence under it. A page test shows the flipping and the crush with `set_frame_rate(75)`, and with
`set_frame_rate(60)` too.

Of 172,000 simulated plays that wait and then hold, at 50 to 144 frames a second, about one in 1,300 was
foretold wrongly. About one in 5,000 crushed a fitting after a safe or textbook landing had been foretold.
No hold that the green lamp promised crushed anything, but 16 of 5,500 that began on time earned two stars.

### For the owner to decide

Each was seen on the page.

1. **After a lift, a player who waits for the green lamp can lose a fitting.** On ship 3, pump 5 s, wait
   0.4 s, pump 3.4 s, wait 1 s and flood 1.2 s. She's afloat and unharmed, and the prompt says to pump while
   the lamp is green. It never is, and 1.9 s later she swings into a block, 1.37 m astern, for no stars. The
   lamp speaks only of holding, and never says to flood further. That befell about 1% of 11,000 simulated
   followers after a lift. README.md says that following the green lamp "never crushes a fitting". Is that
   meant to hold after a lift?
2. **Small touch screens fit worse than small windows,** since the toolbar grows. At 640 by 360 and 667 by
   375 it reaches over the sight, and at the first, a press on the sight's corner opens the help. At 320 by
   568 it hangs 3 pixels off each side. Turn that phone sideways, and both buttons, the lamp and most of the
   sight are below the window.
3. **F doesn't flood on a Russian keyboard layout,** though N still brings the next ship.
4. **Holding the top of the dock's picture doesn't pump,** even on the open sky between the title and the
   toolbar. That's the top 65 pixels at 1280 by 800, and the top 80 or so on a phone.

### What else was tried

- **The released site,** in Chromium, with real sound. It's silent when muted and behind the help. A finger's
  first hold is silent, and so is a hold during which M turns on sound that was off as the page loaded.
- **Touch and keys:** a finger held through the verdict, a double tap on "Next ship", two mouse buttons at
  once, Caps Lock, and 30 quick presses of N. A processor slowed sixfold still gave about 20 frames a second.
- **The logbook,** with storage blocked, and after Back to a cached page, with and without damage. Nothing
  that had been saved was lost. All 500 rows were reached by scrolling, in each column's order.
- **The rules, on all 500 ships.** A follower who was left for ten minutes crushed nothing. In 10,000
  groundings, the prompt never named an unloaded block for more than a moment.
