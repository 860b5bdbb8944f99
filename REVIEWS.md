# Reviews

## 2027-01-09, at 6cc8872

**No bug was found.** Four things are left for the owner to decide, below.

### What was tried

- **The rules, on all 500 ships.** In 75,000 dockings, calm and stirred up, the dotted line and the lamp at
  the touch foretold the verdict, and the blocks carried her weight. In 63,000 with flooding, the lamp was
  right about the reserve, and the verdict blamed the right touch. Each ship stood at every centimeter.
- **Following the lamp** from a full dock, some 22,000 times, at 10 to 144 frames a second, with late starts
  and with delays that vary from press to press. Nothing was crushed.
- **The page, in Chromium.** In 24 random dockings, most of them flooded, each block was in the table or on
  the line just once, and the loads, strains and totals agreed. Also tried were sorting by each column, Try
  again, Back, odd addresses, random clicks and keys, and windows from 320 to 1280 pixels wide.
- **The logbook,** with 500 entries, with a ship listed twice, with a write from another window that it
  hadn't heard of, and with storage full. That last loses the result, and the page says so.
- **The limits that README.md names.** A clear block's corner was at most 5.4 cm inside the keel, and a
  passing overload was at most 105%. A click doesn't work the pump. The loss of a result between two windows
  within 5 ms wasn't reproduced.

### For the owner to decide

Each starts as the ship comes in, and was seen on the page.

1. **"Hold now for a safe landing" can crush a fitting if it's obeyed 0.2 s late.** On ship 1, wait 0.3 s,
   pump 6.6 s and wait 5.1 s, and the lamp says that, in blue. Pumping dry at once earns two stars. Starting
   0.2 s later crushes her rudder, 1.52 m ahead. Over all the ships, about one in eleven of the sampled moments
   with those words crushed a fitting at 0.25 s late. README.md makes its promise only of the green lamp, but
   it also says that the lamp allows for a late player, and the words tell her to hold. Should the blue lamp
   allow for lateness too?
2. **A late hold on the green lamp can crush a block, even on the first six ships.** On ship 3, pump 5 s and
   wait 0.5 s. Then follow the lamp 0.2 s late, which is: wait 1.3 s, pump 0.6 s, wait 0.7 s, pump 0.7 s,
   wait 2.8 s and pump dry. She lands 0.67 m ahead, with a block crushed, for one star. It happened in about
   1% of such takeovers on ships 1 to 6, and never to a follower who began with a full dock. README.md says
   both that "a late hold can still cost stars" and that "on ships 1 to 6 a follower gets two stars or three".
   Is the second meant to cover a player who starts to follow partway down?
3. **On the smallest phones, the Strain column is off the side.** Pump ship 12 dry at 320 by 568, and choose
   "see each one". The table ends at 346 pixels, and at most one digit of each strain shows. It does scroll
   sideways, but little hints at that. It also ends past the window's edge at 576 and 600 pixels wide.
4. **After "Try again" on a small phone, the dock is scrolled out of view.** At 320 by 568, pump ship 1 dry,
   and choose "see each one" and then "Try again". Only the bottom 46 of the picture's 224 pixels show, and
   the toolbar doesn't. The sight and the pump do, so she can still be docked.
