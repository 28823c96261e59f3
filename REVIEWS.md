# Reviews

## 2027-01-09, of 761c84c

I drove the built page in Chromium by mouse, keys and emulated touch, in windows from 320 to 1920
pixels wide. That covered double clicks, double taps, swipes, Escape in each dialog, a borrowed past
played through, and 1,092 random steps. In all 27 storms, the widest stone landed as tallied, went
back to two of its stages, and landed the same again. Through the rules alone, 7,647 journeys from
close-ups in the 27 storms all ended. The 2,409 that landed as hail went back to every stage, had its
listed height and temperature there, and ended the same way. Nothing panicked. I didn't try a real
phone or another browser.

### Bug: a click holds a different stage from the one that the page says it will

- **Input.** In a window of 820 by 900, take the second Hail tour of Strong, Moist, Summer, skip to
  the end and cut it open. Rest the mouse on ring 5, 19 pixels above the stone's middle, at
  (214, 430). The page highlights ring 5, and says "Stage 5, from 13:16" and "Click to hold stage
  5." Click without moving, and then press "Watch it grow".
- **Right answer.** Stage 5 is held, and she goes back to 13:16. The page has just said so.
  README.md says that a click holds the choice, and TICKET.md that she gets from a ring to the
  button without her choice changing.
- **What it did.** The stone jumped up 10 pixels as ring 5 was pointed at. The click held stage 3,
  and she went back to "Graupel, 873 µm wide" at 5:04. Moving the mouse a pixel to and fro there
  flips the caption between stages 5 and 3.
- **Where else.** With that stone it happens at widths of 801 and 834, and not at those that I tried
  from 850 to 1024. The same storm's widest stone does it at 820. In windows 360 and 420 wide the
  rows jump under a mouse instead: at 420, the caption shows stage 5 and the click holds stage 4.
  Taps on the rows chose rightly.

### For the owner to decide

README.md allows each of these.

1. **Should a mouse that hasn't clicked be able to lose its stage?** Cut open the first Hail tour at
   1280 by 800, and rest on ring 4. Stop for 0.4 seconds on row 8 on the way to the button, and the
   choice is stage 8. A mouse that stays on ring 4 for two seconds, but moves a pixel every tenth of
   a second, never counts as resting, and reaches the button with stage 9. TICKET.md's case 4 has "a
   mouse that starts on ring 4" get stage 4.
2. **Should crossing the list count as choosing?** In the same window, move straight from "Cut it
   open" to "Watch it grow" without stopping. The button is then enabled, for stage 10. TICKET.md
   says that it does nothing until she has chosen one.
3. **Should graupel be "too small to count as hail" when it's shown as wider than some hail?** In
   Weak, Lean, Winter, droplet 32 lands with those words at 5.1 mm wide, and droplet 61 lands as hail
   at 5.0 mm. Only the graupel's width counts its water. That's 25 of the 356 landings as graupel in
   the 27 tallies. I saw this through the rules, and not on the page.
