# Reviews

The bugs in both of these have been fixed, and their questions settled. README.md has the rules.

## 2027-01-09, of 761c84c

I drove the built page in Chromium by mouse, keys and emulated touch, in windows from 320 to 1920
pixels wide. That covered double clicks, double taps, swipes, Escape in each dialog, a borrowed past
played through, and 1,092 random steps. In all 27 storms, the widest stone landed as tallied, went
back to two of its stages, and landed the same again. Through the rules alone, 7,647 journeys from
close-ups in the 27 storms all ended. The 2,409 that landed as hail went back to every stage, had its
listed height and temperature there, and ended the same way. Nothing panicked. I didn't try a real
phone or another browser.

### Bug: a click holds a different stage from the one that the page says it will

- **Input.** In a window of 820 by 900, take the second Hail tour of Strong, Moist, Summer, skip to
  the end and cut it open. Rest the mouse on ring 5, 19 pixels above the stone's middle, at
  (214, 430). The page highlights ring 5, and says "Stage 5, from 13:16" and "Click to hold stage
  5." Click without moving, and then press "Watch it grow".
- **Right answer.** Stage 5 is held, and she goes back to 13:16. The page has just said so.
  README.md says that a click holds the choice, and TICKET.md that she gets from a ring to the
  button without her choice changing.
- **What it did.** The stone jumped up 10 pixels as ring 5 was pointed at. The click held stage 3,
  and she went back to "Graupel, 873 µm wide" at 5:04. Moving the mouse a pixel to and fro there
  flips the caption between stages 5 and 3.
- **Where else.** With that stone it happens at widths of 801 and 834, and not at those that I tried
  from 850 to 1024. The same storm's widest stone does it at 820. In windows 360 and 420 wide the
  rows jump under a mouse instead: at 420, the caption shows stage 5 and the click holds stage 4.
  Taps on the rows chose rightly.

### For the owner to decide

README.md allows each of these.

1. **Should a mouse that hasn't clicked be able to lose its stage?** Cut open the first Hail tour at
   1280 by 800, and rest on ring 4. Stop for 0.4 seconds on row 8 on the way to the button, and the
   choice is stage 8. A mouse that stays on ring 4 for two seconds, but moves a pixel every tenth of
   a second, never counts as resting, and reaches the button with stage 9. TICKET.md's case 4 has "a
   mouse that starts on ring 4" get stage 4.
2. **Should crossing the list count as choosing?** In the same window, move straight from "Cut it
   open" to "Watch it grow" without stopping. The button is then enabled, for stage 10. TICKET.md
   says that it does nothing until she has chosen one.
3. **Should graupel be "too small to count as hail" when it's shown as wider than some hail?** In
   Weak, Lean, Winter, droplet 32 lands with those words at 5.1 mm wide, and droplet 61 lands as hail
   at 5.0 mm. Only the graupel's width counts its water. That's 25 of the 356 landings as graupel in
   the 27 tallies. I saw this through the rules, and not on the page.

## 2027-01-09, of 066da10

I looked where the review above didn't, mostly at looking around. In Chromium I tried the wheel,
pinches, drags, the slider, the focus and Escape, turning the window, reduced motion, high contrast,
workers that can't load, ten storms confirmed in two seconds, and 75 journeys in a row for leaks.
Through the rules alone, I checked the changes of name and the endings of droplets 0 to 1499 in all
27 storms, and all of them ended. Each of 406,092 close-up specks was of a kind listed at its spot,
and the freezing level was at 0 °C every 100 m. Touch and high contrast were emulated, and I tried
no other browser. I didn't try the bug above again, and the code hasn't changed since.

### Bug: zooming in from the whole storm ends kilometers below the spot that she chose

- **Input.** Open the page on a touch screen of 390 by 800. Put a finger on each side of the label
  "Anvil", at (225, 231) and (265, 231), and spread them evenly to (165, 231) and (325, 231). Ten
  steps or thirty give the same.
- **Right answer.** The anvil stays between her fingers, at 10.7 km and −47 °C, with its ice
  crystals. That's where a tap on the label goes. SPEC.md says that "zooming in reveals the
  droplets, snow and ice at that spot".
- **What it did.** The cloud slid up from under her fingers, and the anvil went off the top of the
  picture. Between them is open air at 6.6 km and −18 °C, with no ice crystals. Two such pinches on
  "Rising air", at 5.6 km and −7 °C, end under the freezing level, at 3.5 km and 7 °C, with no ice
  listed. On "Hail nursery", at 7.7 km, they end at 4.7 km.
- **Where else.** These all start from the whole storm. Small turns of the wheel are like a
  trackpad's. At 1920 by 1080 the wheel kept to the anvil, as did whole notches at 1280 by 800.

| Window | How she zooms | From | To |
|-|-|-|-|
| 820 by 1180 | two pinches on "Anvil" | 10.7 km, −47 °C | 2.9 km, 8 °C, in rain |
| 390 by 800 | the slider, a step at a time | 10.6 km, −46 °C, at the crosshair | 6.5 km, −18 °C |
| 1024 by 768 | the wheel on "Anvil", in notches of 100 pixels | 10.7 km | 7.8 km, outside the cloud |
| 1280 by 800 | the wheel on "Anvil", 4 pixels at a time | 10.7 km | 9.1 km, outside the cloud |

### Lesser bug: in high contrast, the cut stone's list is hard to read

- **Input.** Turn on forced colors, as Windows' contrast themes do. At 1280 by 800, take the first
  Hail tour, skip to the end, cut it open and click stage 4.
- **Right answer.** The stages can be read, above all the chosen one, since they're how she reads
  its journey.
- **What it did.** The dialog is see-through, so the panel's text shows among the rows. The chosen
  row's "Frost" and "282 µm thick" are black on dark brown in the dark theme, and white on tan and
  cream in the light one. In the dark theme the legend's five dots vanish too, so nothing says
  which color of speck is which.

### For the owner to decide

README.md allows this.

1. **Should a snowflake be able to melt into a hailstone?** At 1280 by 800, pause, change to Weak,
   Lean, Winter, click the speck at (180, 335), and play. That's droplet 852. At 61:10 its name goes
   from "Snowflake" to "Hailstone", 5.2 mm wide, while the panel says "Melting". It was the only one
   of the 40,500 droplets to do so, but snow melted into graupel 807 times. An earlier ticket said
   that the reverse, graupel melting into a snowflake, "teaches something false".
