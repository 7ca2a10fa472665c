# The Dog Colors It In

This web page puts flat color under a line drawing. It's for comic artists, and anyone else whose paint bucket keeps leaking through small breaks in their outlines. You scribble a color into a shape, and a dog with a long stick spreads it everywhere that the stick will fit. The stick won't go through the breaks, so the color stays in. You can then save the color as a layer of its own.

## Color your first picture

The page is written in Stet, whose pages are experimental, and it has only been tried in Chromium. Run this in the project's folder, and then open http://127.0.0.1:8080.

    stet run --watch

On your first visit, the page makes two scribbles on a garden to show you how. Then try it yourself:

1. Press **Sketches**, and pick **Six doors**. It has six kennels, and each is marked with the width of its door. The page says "0 of 19 rooms colored". A *room* is an area that takes one color.
2. Pick the dark green, **Leaf**, and click on the lawn in the very middle of the picture. The lawn turns green, and so do the kennels marked 40, 50 and 60. The other three stay white, because the stick is 36 long and their doors are narrower than that.
3. Pick the red, **Tomato**, and click just inside the door of the kennel marked 10. That kennel turns red, and nothing leaks out. The page says "2 of 19 rooms colored".
4. Slide the **Stick** down to 26. It now fits through the door of the kennel marked 30, so that one turns green too.
5. Press **Let the pack finish**, and the dogs color every room that's left. The page says "All colored in. Good dog!"
6. Press **Save**, and choose **Just the color layer**. You get "Six doors flats.png", which is 2400 by 1800 and has the colors without the lines.

To color a sketch of your own, drop it on the page, paste it, or open it from Sketches. If a color leaks, lengthen the stick, and if it stops short, shorten it.

## What you can rely on

Once the picture has been read into ink and paper, it's proved that color doesn't get from one room to another through a gap that's narrower than the stick, or across an unbroken line. It's also proved that each filled pixel has just one color. Not every shape is a room, though. A narrow pocket or sliver can count as part of the room outside it, close hatching is all one room, and the tiniest specks aren't lines.

Telling ink from paper is only tested. So are just where two colors meet, Undo, storage, and getting the result to the screen and the saved files with the lines unchanged. [How each rule is checked](#how-each-rule-is-checked) has the details.

## The controls

- **Fill** colors each room that you scribble in, and **Wipe** clears it. **Share** makes your color race the one that's there.
- **Fence** closes a gap by hand. Drag to put one up, and the rooms are found again as if a fine line were there. Tap one to take it down, or press the button that takes down all of them.
- **The stick** can be changed at any time, and the whole picture is worked out again from your scribbles. You can also have the page show the gaps that are holding color back.
- **Ignore blue pencil** is for ink that's on top of a rough in blue. From here on it's called *the switch*.
- **Let the pack finish** colors every room that's left, and **Wipe all** clears them all.
- **Sketches** has four samples, your own pictures, and a pad to draw on.
- **Save** gives a PNG of the whole picture, or of just the color layer.

The **?** button lists the keys. The arrows take finer steps as you zoom in. With Fence, Enter starts one, the arrows draw it, and Enter again puts it up. Two Enters with no move between are a tap. The pad can't be drawn on with keys.

## The exact rules and limits

### The picture and its grid

The dogs work on a *grid*, which may be coarser than the picture. One cell of it is a *spot*. The stick is measured in spots, though the slider calls them pixels. Here a *pixel* is always one of the picture's own, or of the screen's where it says so.

- Your own picture gets a grid of one to two million spots, at most 2,000 along a side.
- *Ink* is whatever is under 72% as bright as the brightest tenth of the page, and the rest is *paper*. So a photo with shadows on it won't work well, and dark toned paper with a wide white margin counts as ink. On a page that's nine tenths black, dark grey isn't ink.
- A *wall* is a spot that ink closes to the dogs. Ink is looked for at the picture's own size, and a line makes a wall however fine it is. Gaps are rounded to the grid, so one in a hairline that's a fraction of a spot narrower than the stick may let it through.
- *Dust* is ink that fits in a square one spot across, and has no other ink within half that. Both are rounded up, so on an A4 page they're 5 and 3 pixels at 600 dpi, and 3 and 2 at 300. A picture that's no larger than the grid has no dust.
- Dust isn't a wall, with one exception for dotted lines: a speck that's heavy enough to be ink on the grid stays there if it has other ink within five such squares. So an outline of dots that are finer than that holds nothing back.
- The picture is saved at its own size, up to 8,192 pixels along a side. A larger one is saved smaller, with no message. In that one every line is still a wall, but a hairline comes out paler, and a crack of a pixel or two may close up.

### Rooms

The stick is a disc, and a room is a stretch of paper that the disc can roll around in. The page first divides the whole sketch into rooms, colored or not. Then they all grow at once with shorter and shorter sticks, and at last under the lines. A blank room competes too, which is why a short stick can't carry color into it.

- Any narrow place stops the stick, whether or not it's a break in a line. So a long stick cuts a picture into more rooms, and a scribble has to visit each.
- **A pocket that's too small for the stick** is a room if it's wider than its way in by a quarter plus two spots. To be exact, take the shortest stick that can't get in, add a quarter of it (rounded down) and 2, and see whether a stick of that length fits anywhere inside. So a break of 14 needs a width of 19, and the stick that you've chosen makes no difference.
- Any other pocket counts as a *corner* of the room outside, though a stick that fits in it and not through its way in still makes it a room. So a longer stick can make a leak, into a narrow shape that a shorter one kept apart.
- **Screentone doesn't work.** Its dots can cut a page into thousands of rooms, so color the line art before you add it.

### Hatching

Paper that isn't joined to any room is *sealed*. A speck or sliver of it that's under 3 spots across is never a room by itself. But where close hatching has sealed many of them, they make one room together, which is a *patch*. Scribbles and dogs meet a patch as if its strokes had been rubbed out.

- A patch starts where such specks or slivers, with the strokes between them, fill a square 8 spots across. Only strokes up to 6 spots thick count. On an A4 page that's a square of 1.4 mm and strokes of 1 mm.
- From that square, the patch takes in all the ink within 3 spots of its sealed paper, then any sealed paper that this ink touches, and so on. So hatched shapes that touch are one patch, and a doubled outline that runs into a patch is part of it.
- Ink that's more than 3 spots from any sealed paper is solid, even inside a patch, and a tap on it colors nothing.
- Any other sealed paper is a *lone* speck or sliver. It takes the color of whichever room is nearest, which may be the one outside the outline, and a tap in it colors that room. So a tap in a sliver between blue pencil and the ink can color the background, even once the switch is on.
- The same goes for a hatched strip under 8 spots wide, and for the cut-off cells at the edge of hatching that's so coarse that its whole cells are rooms. On an A4 page, diagonal cross-hatching is that coarse from about 0.85 mm between strokes.
- Between fine strokes that are open to a room, a tap on the paper colors that room, and one on a stroke is on a line. Unless you zoom in, a short scribble across them is surer than a tap.

### Scribbles and Share

A scribble is kept as points on the grid, called *dabs*. Colors that share a room all set off at once from their dabs, and race over its paper.

- A scribble that slips a little over a line doesn't color the next room.
- In a patch, the dabs stay where you scribbled. In any other room, a scribble is kept only where the stick fits on it. If the stick fits nowhere on it, as with a tap in a corner or by a wall, it's moved out all along its length, to the nearest spots that the dog can walk to where the stick fits.
- That goes for Share too, so to give a narrow arm of a room its own color, shorten the stick until it fits there. Once a dab is there, it races from that spot at any stick.
- In a race, the stick only closes the room's *necks*. A neck is a gap inside the room that's too narrow for the stick, and that has a way round it or leads to a pocket. Colors go round it, and meet in it last. So a color that's in a pocket stays there, if some shorter stick would make that pocket a room. In a room that's narrower than the stick, this goes by the longest stick that was carried round it.
- A tap that does nothing says why. Each such hint has an OK button, and replaces the one before.

### Fences

A fence is a wall on each spot that its stroke runs over. It's never dust or hatching, and the colors on each side meet on the stroke. Fences show while Fence is the tool or the gaps are shown, and never in a saved picture.

- No fence moves or removes a dab, so taking one down gives back the picture that was there. Each part of a room that it splits keeps the dabs that lie in it. So a part goes blank if the scribble only ran along its edge or into a corner of it, and left no dab there.
- A dab or a tap that's under a fence counts for one side. Where fences cut a dab's whole room to slivers, it colors nothing until they come down, since the nearest room is behind a line.
- A fence splits a patch if it gets to the outline on both sides. One that stops short inside a patch doesn't, however small the gap, since a patch is one room at any stick. A fence can also make a patch, by closing off hatching that was open to a room.
- A piece of a patch that has no square of 8 spots left clear of fences isn't a room, and nor is any other piece under 3 spots across. Where the fence cut through its paper, it takes the color from across the fence. The rest of it is lone specks and slivers, and a dab in one of those colors nothing while the fence stands.
- A tap with Fence takes down the nearest one within 8 screen pixels, or the newest if they tie. A press is a tap if it moves no more than 4 screen pixels, or 10 for a finger, so zoom in to draw a shorter fence.
- Wipe and Wipe all leave fences standing.

### Blue pencil

While the switch is on, blue pencil is paper to the dogs. It still shows on the screen, and in the whole picture that's saved. The switch starts off, and no turn of it moves or removes a dab.

- *Blue pencil* is any pixel whose hue is from 190° to 225°, and whose blue part alone is too bright to be ink. On white paper that's a blue part of 183 (#b7) or more, as in #a4dded, #7fb8e6, #5aa0e0 and #4a90d9. So pencil is paper however lightly it's laid on, and black ink that's drawn over it is still ink, however fine.
- A *dull* blue, such as a JPEG makes of those, first gets an eighth of the difference between its blue and red parts added. That's one whose red is at least two fifths of its blue, and whose hue is at most 215°.
- The rule goes by color alone. It takes a bright blue pen for pencil, and a pale bluish grey, and a dark blue hairline that has come out pale, if it has such a hue or lies on the pencil. Solid navy, steel blue (#4682b4), pure blue (#0000ff), violet and turquoise are still lines. So is pencil that strongly tinted paper or a wash has pushed out of those hues, or darkened.
- **In a JPEG** of quality 0.9 or more, pencil that's 3 or more pixels wide leaves only stray specks. Finer pencil, or a lower quality, can leave enough of them to hold color back, most of all in #4a90d9. A JPEG also gives ink the color of the pencil under it. Black, navy and dark grey stay lines, but a grey as light as #808080 that's only 2 pixels thick can look just like dulled pencil, and get breaks. So can a grey hairline on the pencil in any picture.
- **A dab that's on the pencil colors nothing while the switch is off,** since the nearest paper may be behind an inked line. The parts of its scribble that are beside the pencil still color the rooms that they're in. The dab is kept, even if you fill or wipe the rooms round it, and only Wipe all removes it meanwhile. It counts again when the switch is on, so a color that you painted over can come back.
- **A dab in a patch of pencil hatching,** such as a shadow, colors the whole patch while the switch is off. Once that's on, it colors its own side of the ink, to within half a spot. A scribble's slip just over the ink is left out, unless the whole scribble keeps within 2 spots of the ink.
- If pencil had sealed some inked hatching into a patch, and is then ignored, a dab on one of those strokes counts for the paper beside it. It colors nothing while that's only lone slivers.

### Undo, and what's kept

A *coloring* is all that's kept for a sketch: its dabs, fences, stick and switch. Your sketches and their colorings stay in the browser, and so do the lines on the pad.

- Putting up a fence, taking one down, taking them all down and turning the switch are each a step for Undo.
- Wipe all doesn't ask first. It can't be undone once you've opened another sketch, or another tab has changed this one.
- Removing a sketch closes it in every tab.
- The pad's "Color it in" empties the pad even if the browser couldn't keep the sketch, and then a reload loses both.
- A coloring from an older version, which didn't see fine lines, opens with each dab on the side of the line that it was put on. A dab that's now sealed in a lone sliver is dropped, and one in a patch colors the patch.

### Touch and zoom

- A hand on the sheet stops a pen from coloring, with no message.
- A pinch with one finger off the sheet is a scribble.
- Zoomed in, a scribble that runs out of the frame colors rooms that you can't see.

### Waiting

- While the rooms are being found, a scribble or a Save waits for them, and whatever you do next waits its turn. Only the stick changes at once. The switch moves when it's pressed, but takes effect in its turn.
- If you drop or pick several sketches before the first has opened, only the last one opens, and the dropped ones are kept in Sketches. Until then your steps go to the sketch that's showing.
- An A4 page at 600 dpi opens in three to five seconds, and saves in about one and a half. A hatched shadow adds about a second to opening it, and hatching from edge to edge doubles the time.
- A fence across a gap, or a turn of the switch, takes effect in about two thirds of the time that its page takes to open. A fence from corner to corner, or on a page that's hatched all over, takes nearly as long as opening, and so can a scrawl that makes hundreds of rooms, or longer.
- Rooms are found in the background, but a race holds up the page. On a test scan with 4,000 rooms, letting the pack finish paused it for two seconds.

## How each rule is checked

A spot is *in the open* if the stick fits there with a spot to spare at each end, and *wide* if it has paper all round it. A room's *own paper* is what it got to without going under a line.

All the proofs have these limits:
- Apart from the rule for blue pencil, the proofs start once the picture has been read into ink and paper. They end at the bytes of the color layer. Telling ink from paper and scaling the picture to the grid are only tested.
- They follow color from a dab, which isn't always just where you scribbled. A scribble in a corner leaves its dab further out, where the stick fits. That's proved to be in the same room, but one room can lie on both sides of an outline, through a gap. Tests check that the dab keeps to its own side. In a patch, a dab isn't moved.
- They don't say that the page ever finishes. That's only tested.
- A page with no wide spot, such as one that's hatched from edge to edge, is only tested. So are the sizes in the rules for patches and dust.

site/src/rules/promises.stet has the proofs that go all the way from the picture's pixels to their colors.

**Color never escapes into another room through a gap narrower than the stick.**
- Proved: the stick fits just where its disc touches no ink and no edge of the page. Hatching inside a patch doesn't count.
- Proved: two spots in the open are in one room exactly when the stick can be carried from one to the other.
- Proved: small pockets are kept apart too. If some shorter stick can't be carried between two places, and both are wider than it by a quarter plus two spots, they're in different rooms.
- Proved: a spot only gets the color of a dab in its own room, and all the picture's pixels in a wide spot show that color.
- Proved: a scribble leaves dabs only in rooms whose paper it touched, and leaves one in each room that it ran through in the open. On paper that's too narrow for the grid, it touches the room whose color shows there, or the patch that it's in. That holds for each pixel of paper that's joined to a room, even between strokes that are one solid wall on the grid. Finding the pixels under a scribble is only tested.
- Only tested: that any other pocket is a corner, and that a tapering corner fills to its tip.
- Only tested: where the border falls in and beside a gap. On straight walls, it's within two spots of the wall.

**Color never crosses an unbroken line into another room.**
- Proved: all ink but dust is a wall, which no step from one spot's middle to the next can cross. No part of a stroke that's longer than dust is taken for dust, however fine it is.
- Proved: ink that shows on the grid is a wall, unless its spot has a lone bit of dust. Any other wall has ink within half a step of its middle.
- Proved: paper that's joined to a room only shows the color of a dab that a paint bucket could get to from there, even in the narrowest strip beside a wall. The bucket ignores dust, and flecks of ink in a wide spot. This leaves out a dab from an older version that the grid has now sealed off.
- Proved: a scribble's dabs are just where they were when the picture is opened again, if it's read the same. An older version's dab that's now on a wall moves only to paper that it's joined to, or is within half a spot of being joined to. None is dropped if its middle is joined to a room.
- Only tested: that all the dust is found, and that the pack's dabs are each in their own room.
- Only tested: which side's color goes under a line, or into a lone speck or sliver of sealed paper.

**A patch of close hatching is one room, and coloring it changes no other.**
- Proved: the patches are just those that the rule under Hatching gives. None is missed, and two are one only if sealed paper and the ink near it link them. No patch includes a fence. How far past its end a fence keeps a patch off the outline is only tested.
- Proved: at any stick, each patch adds just one room. It takes none of another room's own paper, and every spot outside a patch stays in the room that it was in.
- Proved: all of a patch's sealed paper shows its color, and no paper that's joined to another room does. A tap on a spot of a patch, whose middle is sealed paper, colors no other room, unless the very pixel that's tapped is that room's paper.
- Proved: scribbles and dogs pass over only the ink inside a patch. Ink that has any other paper beside it is still in their way. A thin outline with close hatching on both sides is inside the patch, so it holds no color back.
- Proved: a scribble changes the dabs of only the rooms that it colors or wipes. A dab that's under a fence goes with the room that it counts for.
- Checked each time that patches are added: that they add no wall, and take none from outside themselves.

**Color never crosses a fence into another room, or gets round its end through a gap narrower than the stick.**
- Proved: a fence is an unbroken wall through all its points on the page. It's never taken for dust or hatching, and it removes no ink. So the proofs above hold for fences as they do for lines, except on the paper right under a fence.
- Proved: a dab that's still on a room's own paper, or inside a patch, counts for that room. Any other counts from some room's paper, or not at all.
- Only tested: that a dab or a tap that's under a fence counts for one side of it, and not for a room behind a line.
- Only tested: that the wall follows the stroke that you drew, that the colors meet on it, and that none gets under it from behind a line.
- Only tested: that a fence right across a patch splits it, and that one which stops inside doesn't.

**Putting up a fence and taking it down leaves every pixel as it was.**
- Proved: adding a fence to a coloring and removing it again gives the very same coloring.
- Proved: a tap picks the nearest fence, the newest if they tie, and none beyond 8 screen pixels. Measuring the distances is only tested.
- Only tested: that no dab is moved or dropped as the rooms are found again. So is that the pixels come back the same, on the screen and when they're saved, even if the sketch was opened again in between.

**With the switch on, blue pencil holds no color back.**
- Proved: one stroke of any of the four blues under Blue pencil, on white paper, is too bright to be ink at any opacity.
- Proved: the rule makes no pixel darker, and reading the picture without its pencil adds no ink. It only lightens a pixel that has more blue than green and more green than red, and never to more than 7.5% beyond its blue part, so black stays black.
- Only tested: the exact hues, strokes that overlap, grey and cream paper, and JPEGs.
- Only tested: that the picture is read by that rule, so that the pencil goes and the ink stays, and that the tools, the pack, the gaps and the saved layer follow the switch. The proofs above hold with it on or off.

**Turning the switch and turning it back leaves every pixel as it was.**
- Proved: the switch itself changes nothing else in the coloring.
- Proved: while it's off, a dab that's found to be on the pencil colors nothing, unless it's in a patch or on a room's own paper.
- Only tested: finding those dabs, and that after a turn a dab counts on its own side of the ink.
- Only tested: that a scribble in a penciled shadow colors the same sides of the ink, whether the switch is turned on before it or after. Leaving out its slips is proved to cost no room its scribble, and to touch only patches.
- Only tested, as for a fence: that no dab is moved or dropped, and that the pixels come back the same.

**Every filled pixel has exactly one color, and a disputed corner goes to the area that reaches it first.**
- Proved: each spot is clear, or solid in the color of one dab. A room that has a dab has no clear spot, and every pixel is in some room.
- Proved: at any size, each pixel of the layer takes the color at its own middle, so no colors are mixed.
- Proved: at each moment of a race, every area spreads as a round ripple. It takes the free spots that its ripple has got to and its stick fits on, and no others. A spot that's taken is never taken back.
- Proved: where colors share a room, a dab never loses a spot to a much farther one. If its stick can get there in 100 steps, the winner is within 142 spots. This leaves out the corners, and rooms that are too small for the stick.
- Only tested: that the races add up to the right winner for a corner, and that two rooms split a passage where their shorter sticks meet.
- Only tested: that in a bare room the nearest dab wins, to within two spots, at any stick and however narrow the room. That's tried on boxes, ovals and wedges at any slant. Round an obstacle, color can go up to 1.4 times as fast in some directions.
- Proved: no neck closes a spot that the stick fits on. That the narrow gaps in a shared room do get necks is only tested.

**The line drawing is never changed.**
- Proved: finding the rooms leaves the grid's copy of the ink as it was.
- Checked by the compiler: only line_art.stet can reach the picture itself. It hands that to canvases.stet to be copied. That neither draws on it is only tested.
- Only tested: that no pixel of the lines on the screen changes, after each tool, the pack, a new stick, Wipe all and Undo.
- Only tested: that the saved picture is the lines over the saved layer, pixel for pixel, that a blank layer has no lines or fences in it, and that a picture which has to be shrunk keeps every hairline.

**The page uses those rules.** Stet's claims about a page's handlers are experimental.
- Proved: a scribble is worked out from its own stroke, color and tool, and the dabs that are there. The pack only adds dabs. Removing a sketch erases it and its colors only after a yes. The demo scribbles only on the garden.
- Checked by the compiler: scribbles, fences, turns of the switch, the pack, Wipe all, Undo, Redo and Save all go through one queue.
- Only tested: that each of those is carried out and kept, in the order that they were asked for, and before another sketch opens. So is that the sketch which was asked for last is the one that opens.
- Only tested: that the right dabs come back on Undo, on opening a picture and from another tab.
- Only tested: that the page takes the proved steps in the right order, on the picture that's open and with all its dabs, and that the result reaches the screen and both saved pictures. The scripts in test/ compare every pixel of those with a paint bucket's answer.

Everything else is only tested: whether a scribble means a room that it only grazed, the dogs' runs, storage, and opening, dropping or pasting a picture.

## For programmers

    stet test           # the page's tests need Chromium
    stet test --scripts # also checks print-size pages, and needs Python
    stet prove

The rules are in site/src/rules, and read best in this order:

1. **Reading the picture:** pencil, scan, walls, sketch. The picture is read pixel by pixel into two *scans*, with its blue pencil and without. The switch chooses between them, and applies the same rule to the grid. The scan's fine lines become walls on the grid.
2. **Rooms and colors:** walking, race, plan, necks, layer.
3. **Back to pixels:** tracing, nearby, patches. Each pixel near a line is traced along the paper to a spot, whose color it takes. The screen and the saved pictures are both drawn from that *tracing*, whose stages are in rules/tracing.
4. **From a stroke to its dabs:** stroke, scribble, slips. `dabs_along` in stroke.stet takes the steps in order.
5. **Walls that come and go:** fence, fencing, footing. A fence is inked onto copies of the scan and the grid, and the rooms are found on those. The tracing then gives back the paper that it covered, before any color goes under a line. footing.stet says where a dab counts from if a wall is in its way.

The words that the claims use are defined in walking, lines, sides, nearby and hatching, and the longer proofs are in rules/proofs.

In site/src, studio.stet has the open drawing and the changes to it, errands.stet keeps those in order, and surveying.stet finds the rooms in workers. views/ has the views, and gallery/ has the samples.

The tests of the rules share pictures.tests and samples.tests, and the page's tests share steps.tests, sheets.tests and box.tests. The scripts in test/ share test/lib.

### Stet's parts

The page uses the look, icons, dialog, toasts, menus, tooltips, shortcuts, uploads, extra/undo and extra/gestures, and the rules and buttons of extra/zoomable. It leaves out the `Zoomable` view, which takes a drag for panning where this page needs it for scribbling, and the uploads queue, since nothing is sent anywhere.
