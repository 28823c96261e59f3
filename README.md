# Inside a Thundercloud

A slice through a thunderstorm, which you can zoom from 20 km across down to a single droplet. Lock
onto any speck and travel with it as it freezes, grows and falls. If it lands as hail, cut it open
and read its journey in the layers.

It's written in Stet, whose pages are experimental. It has been tried only in Chromium.

    stet run --watch    # serves it at http://127.0.0.1:8080, and needs Node 22.15 or later
    stet prove          # proves the claims
    stet test           # runs the tests, some of them in Chromium

## Using it

- **Look around.** Drag to move, and scroll, pinch or use the slider to zoom. A label on the cloud
  dives to that place. The panel reads the air under the pointer.
- **Follow a speck.** Click one, or choose Hail, Rain or Snow for a droplet that's known to become
  that. Pausing makes a speck easier to catch. While you're locked on you can zoom, change the speed
  or skip to the end, but you have to let go to pan or to pick another.
- **Cut it open.** Point at a ring or a stage to see why that ice grew, and where.
- **Keys.** With the picture focused, the arrows move, `+`, `-` and `0` zoom, Space pauses, and
  Enter locks onto the nearest speck. Escape lets go.

## The rules that it keeps

**A speck freezes, grows or melts according to the temperature and moisture where it is.**

| It is | The air is | So it |
|-|-|-|
| water | at or below its own freezing point, which is between −4 and −38 °C | freezes whole |
| water | warmer than that, and saturated | grows, up to 5 mm wide |
| water | warmer than that, and not saturated | shrinks |
| ice | above 0 °C | melts |
| ice with meltwater on it | at or below 0 °C, saturated or not | freezes all of that water onto the ice at once, and keeps its width |
| ice with no meltwater | at or below 0 °C, and saturated | grows frost, cloudy ice or clear ice, by the cold, the liquid water and its own size |
| ice with no meltwater | at or below 0 °C, and not saturated | stays as it is |

A drop whose ice has all melted is water again, and waits for its own freezing point.

Proved: each row, which kind of ice grows, and that each tick uses the air at the speck's own
position. A speck with ice in it never gets narrower at or below 0 °C, counting its ice and water
together. Only tested: putting that width in the panel, how fast these things happen, how specks
move, and the storm's own winds, temperatures and moisture.

**A hailstone's layers match its recorded stages one for one and in order, apart from those that
melted away.** A stage is a spell of growing one kind of ice, and the first is the drop freezing.
Melting isn't a stage. It's noted against the stages whose ice it took. Meltwater that freezes again
is a stage of its own, "Refrozen meltwater", with one layer just outside the ice that survived.

Proved: every layer is what's left of one stage, in the stages' order, and only a stage that has
wholly melted has none. Melting takes only the outside, and removes no stage from the record. Each
refreezing adds exactly one stage. The list of rings to draw has one for each layer, with no gaps.
Only tested: painting those rings, the list of stages beside them, and the path on the map.

**Zooming never changes its fate.**

Proved: the followed speck is always just what its starting state and a count of ticks make it. No
zoom, pan or resize of the camera changes anything in the storm, and time moves the storm on the
same way wherever the camera is. Only tested: that the page's controls call those camera methods,
that a journey ends the same way at any speed and frame rate, that a speck is the same one at each
zoom where it shows, and that journeys end.

**What a close-up shows could exist in the air at that spot, and is what you get when you lock on.**
A close-up is a view of 5 km across or less. It has no drop in air at or below that drop's freezing
point, and no meltwater at or below 0 °C. Melting ice is drawn with the meltwater that it has, and
the panel lists the kinds that the picture has there. A speck of the wide view is left out of a
close-up for the tick in which it's about to freeze, unless it's the one that you're following.

Proved: the past that's looked up for a close-up's rain, snow, graupel or hail never has liquid that
the given air would freeze, nor ice that's dry above 0 °C. Only tested: that the air given is that
of the spot, that any past is found, the droplets, crystals and specks of the wide view, the panel's
list, and that a speck looks the same once it's locked onto.

The proofs are about calls that return, so they don't rule out a panic.

## What's simplified

- The storm is steady and flat, and the rates are rough fits. Ice never evaporates, and specks don't
  collide with each other or use up the cloud's water.
- The 700 specks in the wide view are simulated all the time. Those that a close-up adds are a
  sample of that spot, which drifts by in slow motion and is simulated once you lock on. Their
  droplets and crystals come from the air there. Their rain, snow, graupel and hail each take the
  past of a simulated speck that came within about 1 km, and that suits the air there. A kind that's
  very rare at a spot is neither drawn nor listed.
- Specks too small to see are drawn enlarged. In a cut stone, a layer thinner than 1/32 of the
  radius is widened. The sizes in the text are the true ones.
- Normal speed is 36 times real time, and slows to 10 for a followed speck's first minutes. Slow is
  6, and Fast is 120.
- Ice that lands inside a larger drop of its own meltwater counts as rain.

## The code

- site/src/rules/ has the physics, the camera and all the claims, with no vars or views. Start with
  body.stet, ice.stet and visit.stet.
- site/src/paint/ draws on canvases, site/src/views/ has the markup, and site/src/state.stet has the
  page's state.

It uses Stet's look, icons, dialog, toasts and extra/gestures. It leaves out extra/zoomable, which
scales markup where this has to repaint over eight powers of ten, and extra/data_table, since the
stages are a list whose order mustn't change. The few keys belong to the picture, so they go through
extra/gestures and not widgets/shortcuts.
