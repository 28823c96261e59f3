# Inside a Thundercloud

This is a web page for weather lovers, which takes you where you can usually only look. It shows a
slice through a thunderstorm, and you can zoom from 20 km across down to a single droplet. Lock onto
any speck, and you travel with it as it freezes, grows and falls. If it lands as hail, you can cut
it open and read its journey in the layers.

## Starting it

You need Stet, and Node 22.15 or later. Run this in the project's folder, and then open
http://127.0.0.1:8080.

    stet run --watch

Stet's pages are experimental, and this one has been tried only in Chromium.

## An example: watching a layer of hail grow

Start from a freshly opened page, and wait until it no longer says "Building the storm…".

1. Under "Or follow a droplet that becomes", press **Hail**. The view dives to a cloud droplet
   that's 1.6 km up, and travels with it. The panel says what the air is doing to it.
2. Press **Skip to the end**. It's now a hailstone, 26 mm wide and 40:24 into its life. The panel
   says "It landed as hail. Its journey is written inside it."
3. Press **Cut it open**. The stone swings open, beside a map of its path and a list of ten stages.
   It has eight layers, since the last two melted away.
4. Click stage **7** in the list. Its ring turns amber, and the map marks where it grew. The caption
   says "7. Cloudy ice. Droplets froze the moment that they hit, and trapped bubbles of air."
5. Press **Watch it grow**. You're back at 22:40, and paused. The stone is 8.2 km up and only 7.5 mm
   wide, and the panel lists its first six stages.
6. Press Space. The panel says "Growing cloudy ice." Stage 7 appears at the top of its list, and
   thickens for about ten seconds, until it's 2.4 mm thick.

A test in site/src/app.tests takes these steps.

## What else you can do

- **Look around.** Drag to move, and scroll, pinch or use the slider to zoom. A label on the cloud
  dives to that place. The panel reads the air under the pointer.
- **Follow any speck.** Click one, or take the Hail, Rain or Snow tour for a droplet that's known to
  become that. Pausing makes a speck easier to catch. While you're locked on you can zoom, change
  the speed or skip to the end, but you have to let go to pan or to pick another.
- **Change the storm.** Set its updraft, cloud water and season, and see what falls from it. Once a
  droplet's journey has ended, you can try the same droplet in another storm.
- **Use the keys.** With the picture focused, the arrows move, `+`, `-` and `0` zoom, Space pauses,
  and Enter locks onto the speck nearest the middle, counting faint ones as further off. Escape lets
  go. In the cut stone, Tab goes to the list of stages, ↑, ↓, Home and End choose one, and Tab goes
  on to "Watch it grow". That leaves the focus on the picture, so Space plays.

## What's proved, and what's only tested

Three things matter most, and they're proved for every storm that you can make.

- The temperature and moisture where a speck is decide whether it freezes, grows or melts.
- A hailstone's layers match its recorded stages one for one and in order, apart from those that
  melted away.
- Zooming never changes a speck's fate.

The proofs cover the simulation, and stop short of the screen and the controls. So the painting, the
words and figures on the page, what you're pointing at, and the job of each button or key are only
tested, apart from what's said under "Zooming never changes a speck's fate". So are the storm's own
weather, how fast specks move and change, where the camera goes, and that every journey ends. The
proofs don't rule out an action stopping with an error, or never finishing.

    stet prove           # proves the claims
    stet test --scripts  # runs the tests, some of them in Chromium

## The rules in detail

Time moves in *ticks*, each of 2 seconds in the storm. The *wide view* has the 700 specks that you
see from far off. A *close-up* is a view of 5 km across or less, and adds more. The *opening storm*
is the one that the page opens on, which is Strong, Moist, Summer.

### The air decides whether a speck freezes, grows or melts

| It is | The air is | So it |
|-|-|-|
| water | at or below its own freezing point, which is between −4 and −38 °C | freezes whole |
| water | warmer than that, and saturated | grows, up to 5 mm wide |
| water | warmer than that, and not saturated | shrinks |
| ice | above 0 °C | melts |
| ice with meltwater on it | at or below 0 °C, saturated or not | freezes all of that water onto the ice at once, and keeps its width |
| ice with no meltwater | at or below 0 °C, and saturated | grows frost, cloudy ice or clear ice, by the cold, the liquid water and its own size |
| ice with no meltwater | at or below 0 °C, and not saturated | stays as it is |

Ice doesn't shrink in dry air, so only melting takes any away. A drop whose ice has all melted is
water again, and waits for its own freezing point. Melting ice leaves seven tenths of its volume as
water, or a tenth if it's mostly frost. The speck keeps up to a 5 mm drop's worth of that, and sheds
the rest.

**Proved:** each row, which kind of ice grows, how much meltwater there is, and that each tick uses
the air at the speck's own position. Counting its ice and water together, a speck with ice in it
never gets narrower at or below 0 °C, and never gets wider above it.

**Only tested:** which layers count as frost, how fast these things happen, how specks move, and the
storm's own winds, temperatures and moisture. A test pins the paths, ice and water of droplets 0 to
199 in the opening storm.

### Nothing melts into snow, and only hail lands as hail

Snow is over three fifths frost by depth, with at least four times as much frost as refrozen
meltwater. A speck turns into snow only in a tick in which it freezes from a drop or grows frost,
and then just if it meets that measure. It stops being snow when it no longer does, so melting snow
may become graupel or hail. Ice that isn't snow is graupel, or hail from 5 mm wide, however much
frost it bares as it melts. Once its meltwater is as large as its ice, any of them counts as a drop,
and the ice inside is drawn as a flake only if it was snow until then.

A speck lands as what it is, and only hail can be cut open. A drop lands as rain, even with ice
inside it. Rain that lands in air at or below 0 °C is called freezing rain, and tallied as rain.

A speck's width counts its water, until it has landed as hail or graupel. Then it goes by its ice
alone, though the picture always shows both. The width is rounded, so either may read 5.0 mm. By the
width that's shown, hail is a golf ball from 40 mm, a hen's egg from 50, a tennis ball from 60 and a
baseball from 70.

**Proved:** when a speck turns into snow and stops being snow, which of graupel, hail and a drop it
is otherwise, and that the shape chosen for its ice agrees. Whatever reaches the ground lands as
what it is, and whatever has landed as hail has ice 5 mm wide or more, wherever it was met. Landed
hail or graupel is measured as just what its layers add up to, and the graupel is never wider than
the hail.

**Only tested:** freezing rain, and that only hail can be cut open.

### A hailstone's layers match its stages, apart from those that melted away

A *stage* is an unbroken spell of growing one kind of ice. The first is the drop freezing, except in
a close-up's crystal, which begins as frost. Melting isn't a stage. It's noted against the stages
whose ice it took. Meltwater that freezes again is a stage of its own, "Refrozen meltwater", with
one layer just outside the ice that survived.

A spell in dry air ends a stage, however short it is, and makes no stage or layer itself. Ice that
grows afterward is a new stage. If it's the same kind, and only dry air came between, its sentence
in the cut stone says that growth had paused. A line parts two like rings, and each can be pointed
at.

**Proved:** every layer is what's left of one stage, in the stages' order, and only a stage that has
wholly melted has none. The first stage is a frozen drop or frost, and any later core is a frozen
drop. Melting takes only the outside, and each refreezing adds exactly one stage. No stage is ever
removed. One changes only as its ice melts or, if it's the latest, as it goes on growing without a
break. There's one ring to draw for each layer, with no gaps.

### The maps show where a speck really went, and a borrowed past as borrowed

A stage's ice was growing at every moment of that stage, and at every point that the map marks for
it.

A close-up's rain, snow, graupel or hail borrows the past of its *lender*, a speck like it that
passed nearby. That part of its path is dashed, up to the point where it was met, on the picture and
both maps. The panel and the cut stone each say so. A stage's mark is dashed there too, and leaves
out the jump to that point. Any other speck's past is its own, and solid. A close-up's crystal grew
on the spot.

**Proved:** the path has one point for each tick of the speck's life, and each is just where and
what the speck, or its lender, was then. The trail is that path, ending where the speck is drawn.
Every stage began and ended on that path, at the time, height and temperature on record, and before
the next began. Freezing takes one tick, and any other stage was in saturated air at or below 0 °C
at each of its points. The stretch that's marked for a stage is just those points. A speck that you
pick is marked as having a borrowed past if it took another's, and not otherwise. That mark is the
moment when it was met, which time never changes, and a stage's stretch is split there.

**Only tested:** that the picture and both maps can show the whole slice.

### Every journey ends

**Proved:** it ends just when the speck lands, dries up or leaves the slice by a side or the top.

**Only tested:** that one of those ever happens, for droplets from the cloud's base and for each
kind of speck in close-ups all over the slice. "Skip to the end" allows for 30,000 ticks, which is
about three times the longest known journey.

### Zooming never changes a speck's fate

**Proved:** what becomes of the followed speck depends only on how it began, where it was met and
how many ticks have passed. So it has only one end, at any speed or frame rate. Unless you lock on,
try again, go back or let go, all that can happen to a journey is that time passes. No zoom, pan or
resize of the camera changes anything in the storm, and time moves the storm on the same way
wherever the camera is.

That's also proved of the page's own functions for the wheel, dragging, pinching, pointing, the
slider, the labels, "Whole storm", "Close-up" and resizing. Nothing on the picture or its bar can
reach code that changes the storm, apart from the passing of time, the pause and speed buttons,
Space, and locking on, which does nothing while you're following a speck. These proofs rely on
Stet's model of a page, which is experimental.

**Only tested:** that a drag isn't taken for a click, that the camera goes where it's sent, that
time passes at the chosen speed or at all, and that a close-up's speck is the same one at each zoom
where it shows.

### Zooming in never leaves the spot of the slice that you chose

While you're looking around, that spot stays under the pointer, between your fingers or, for the
slider and the keys, at the crosshair. A drag afterward doesn't jump. The view may slide as you zoom
out, or zoom in on a spot outside the slice, and you can't drag the storm out of sight. The whole
storm opens with the crosshair on the cloud, at most 11 km up, so a tall window shows more ground.
Zooming all the way out goes back to that view, apart from how far you've dragged it sideways.

**Only tested:** all of this, after random gestures in windows from 150 to 4,000 pixels each way.

### What a close-up shows could exist there, and is what you get when you lock on

A close-up has no drop in air at or below that drop's freezing point, and no meltwater at or below
0 °C. Melting ice is drawn with the meltwater that it has, and the panel lists the kinds that the
picture has there. A speck of the wide view is left out of a close-up for the tick in which it's
about to freeze, unless it's the one that you're following.

**Proved:** when you lock onto a speck that a close-up adds, it starts just where it was, has no
liquid that the air there would freeze, and isn't dry ice above 0 °C. Nor does a close-up show a
speck of the wide view that would freeze as you lock on. The kind, size, surface and meltwater that
a speck is drawn from are those of the speck that you get, except for a close-up's droplets and
crystals, whose sizes are rounded.

**Only tested:** the look of those two, that a close-up finds any specks at all, that its droplets'
freezing points are spread like the storm's own, the air that a speck of the wide view glides
through between ticks, and which kinds the panel lists.

### There are 27 storms, and nothing from one is shown as another's

| Setting | | What it changes |
|-|-|-|
| Updraft | Weak, Strong, Violent | Every wind is 0.5, 1 or 1.5 times as fast. Gusts stay as they are. |
| Cloud water | Lean, Moist, Rich | There's 0.5, 1 or 1.5 times as much liquid water. |
| Season | Winter, Spring, Summer | The air is 24, 12 or 0 °C colder at the ground, fading evenly to nothing at 12.5 km. |

All of these rules hold in each. The cloud's outline, the humidity, and each droplet's birthplace,
first size, freezing point and gusts are the same in all 27. The freezing level is at exactly 0 °C,
and isn't drawn where the ground is that cold or colder.

A journey has one storm from birth to end, so the storm can't be changed while one is under way.
When you confirm a new storm, its name, air and look take over at once, and the old one's specks and
tally go. The page says that it's building the storm until the new ones arrive, all together and
fully grown. The last storm that you confirm wins. Confirming the one that you already have changes
nothing.

**Proved:** all that's called proved here holds in any of the 27, and a speck never changes storms.
The wide view's specks, a close-up's specks and their borrowed pasts, the tally and the followed
speck all belong to the storm that's set. Changing the storm does nothing while a journey is under
way, and while you're looking around it leaves the camera, the speed and the pause alone.

**Only tested:** what each setting does to the wind and the air, that a droplet is born the same in
each storm, and where the freezing level is. So is that the last storm confirmed gets built, and
that the name, the readings, the arrows and the colors are that storm's.

### Each tallied droplet ends just as it was tallied

The panel tallies how droplets 0 to 299 end. The widest hailstone is the one with the most ice. Two
tie only if their ice is exactly as wide, and then the lower number wins. The opening storm has
tours that were picked by hand. In any other, a tour goes through the tallied droplets that end its
way, lowest number first. Snow takes those that land as snow or, if none does, those blown away as
snow. Tours start over when the storm changes.

**Proved:** a tallied droplet that's followed from its birth in that storm ends just as it was
tallied. No tallied hailstone is wider than the widest, and a tour outside the opening storm offers
just those droplets, in that order.

**Only tested:** the tally's counts, and that tours take turns and start over.

### Another try is the same droplet, from its birth

It's offered for any droplet that was born at the cloud's base, and not for a speck that a close-up
added. It keeps your zoom and speed, and ends a pause. From the second try on, the panel lists the
finished ones, oldest first and each storm once, until you let go.

**Proved:** a speck that you pick can be tried again if it's one of the wide view's and its journey
has ended, and not otherwise. The new try starts as that droplet is born in the new storm, unpaused.
Every listed try is a finished one, of a droplet with that number, and adding one leaves the earlier
ones in place and no storm there twice.

**Only tested:** that each try gets added, that the list is shown and cleared at the right times,
and the zoom and speed.

### Pointing shows a stage, and only a click, a tap or a key chooses it

Pointing at a ring or a row of the cut stone shows that stage in the stone, its caption and its map,
and never chooses it, however long the mouse stays. For any stage but the chosen one, the hint then
says "Click to choose stage 4." A click chooses the stage that's shown. Its row is then marked, and
it's named beside "Watch it grow". A swipe chooses nothing, and nor does a right click, or a press
that slides off its row or onto the stone.

Showing or choosing a stage moves neither the stone nor the rows, though a key may scroll its row
into view. There's always room for the stone's longest caption, and in a short window the stone is
smaller to make it. Scrolling the stone under a still mouse stops showing the ring that it was on.

**Proved:** no stage is chosen at first, and pointing shows a stage without changing the choice.

**Only tested:** which of the browser's events count as pointing, and which as choosing. That
nothing moves is tested for each stage of one stone in twelve windows, and of another in three.

### Going back shows that moment, with nothing from later

"Watch it grow" is for the stage that you chose last, even one that melted away, and does nothing
until you've chosen one. It closes the stone and goes to the time at which that stage is listed as
beginning, just before any of its ice has formed. You're still locked on, in close-up, and paused.
The speed stays as it was, and the rest of the storm doesn't go back.

From there it's a journey under way, so it can't be cut open or tried in another storm until it has
landed, which it does just as before. It isn't another try, so the list of tries and each tour's
turn stay as they were.

You can go back into a borrowed past, which is still dashed and still said to be borrowed. The speck
then jumps to where it was met, as its path does. Before its first frost, a close-up's crystal is
water vapor.

**Proved:** only a landed hailstone goes back, and it's then just the speck that it was at the
chosen stage's listed time. It has as many stages as came before that one, and its path stops there.
It's under way and paused, and if it ends again, it ends the same way. At that moment the speed, the
rest of the storm and the list of tries are as they were.

**Only tested:** that "Watch it grow" does just this, for the stage that you chose, that the list of
tries is still the same when the stone lands again, the close-up, and the tours' turns.

### The page can be read in a light or dark contrast theme

Nothing shows through a dialog, and the chosen row has the theme's highlight. The dots and the
stages' numbered disks keep the colors that they stand for, with a rim in the theme's own, and the
crosshair still shows.

**Only tested:** all of this, on each screen, with forced colors as Chromium emulates them.

## What's simplified

- The storm is steady and flat, and the rates are rough fits. Ice never evaporates, and specks don't
  collide with each other or use up the cloud's water.
- The 700 specks in the wide view are simulated all the time. Those that a close-up adds are a
  sample of that spot, which drifts by in slow motion and is simulated once you lock on. Their
  droplets and crystals come from the air there. The rest each have a lender that came within about
  1 km, and that suits the air there. A kind that's very rare at a spot is neither drawn nor listed,
  unless one of the 700 is passing.
- Specks too small to see are drawn enlarged. In a cut stone, a layer thinner than 1/32 of the
  radius is widened. The sizes in the text are the true ones.
- Normal speed is 36 times real time, and slows to 10 for a followed speck's first minutes. Slow is
  6, and Fast is 120.

## The code

The program is in site/src. Its page is app.stet, and its state is in state.stet.

- **rules/** has the simulation and its claims, with no vars or views. Start with storm.stet for the
  air, body.stet for what the air does to a speck, and ice.stet for its layers. form.stet says what
  counts as snow, graupel or hail. visit.stet joins the world to the camera, and bounds.stet says
  where each move may take the view. story.stet has the page's words about a speck.
- **paint/** draws on the canvases. scene.stet paints the picture, map.stet both maps, and
  section.stet the cut stone's face.
- **views/** has the markup and the handlers. picture.stet is the picture, and explore.stet and
  ride.stet are the two panels. storm_settings.stet is the dialog that changes the storm.
  cutaway.stet is the cut stone's dialog, and its parts are in face.stet, captions.stet, maps.stet,
  stage_rows.stet and watch_bar.stet. The claims on handlers are in picture.stet and state.stet.

Most tests are in a .tests file beside the code that they test. Two subjects span several views, and
have files of their own: views/stage_choice.tests and views/tries.tests. helpers.tests has what the
page's tests share. The check of contrast themes is a Node script in the project's test/, since a
page test can't force colors. `stet prove` keeps the proofs that took a long search in proofs/.

It uses Stet's look, icons, dialog, toasts, list_keys and extra/gestures. It leaves out
extra/zoomable, which scales markup where this has to repaint over eight powers of ten, and
extra/data_table, since the stages and the tries are lists whose order mustn't change, and the tally
is six fixed figures. The few other keys belong to the picture, so they go through extra/gestures
and not widgets/shortcuts.
