# The Dog Colors It In

Scribble color into a gappy sketch, and a dog with a long stick spreads it everywhere the stick will fit, without leaking through the gaps. The result is flat color on a layer of its own.

    stet run --watch    # serves the page at http://127.0.0.1:8080
    stet test           # the page's tests need Chromium
    stet test --scripts # also checks print-size pages, and needs Python
    stet prove

It's written in Stet, whose pages are experimental. It has only been tried in Chromium.

## Using it

- **Pick a color and scribble.** Fill colors each room that you scribble in. Share makes your color race the one that's there. Wipe clears a room.
- **Fence** closes a gap by hand. Drag to put one up, and the rooms are found again as if a fine line were there. Tap one to take it down, or press the button that takes down all of them. Fences show while Fence is the tool or the gaps are shown, and never in a saved picture.
- **Change the stick** at any time, and the whole picture is worked out again from your scribbles. A switch shows the gaps that are holding color back. The sketch called Six doors is for trying sticks on.
- **Ignore blue pencil** is a switch for ink that's on top of a rough in blue. While it's on, the pencil is paper to the dogs. It still shows on the screen and in the whole picture that's saved.
- **Let the pack finish** colors every room that's left.
- **Sketches** has four samples and a pad to draw on. You can also open, drop or paste a picture of your own. Your sketches, colors, fences and the switch for blue pencil stay in the browser, and so do the lines on the pad.
- **Save** gives a PNG of the whole picture, or of just the color layer.

The **?** button lists the keys. The arrows take finer steps as you zoom in. With Fence, Enter starts one, the arrows draw it, and Enter again puts it up. Two Enters with no move between are a tap. The pad can't be drawn on with keys.

## How it works

The stick is a disc. The page first divides the whole sketch into *rooms*, colored or not: each is a stretch of paper that the disc can roll around in. Then all the rooms grow at once with shorter and shorter sticks, and at last under the lines. A blank room competes too, which is why a short stick can't carry color into it. A pocket that's too small for the stick becomes a room of its own if it's clearly wider than its way in.

All of that happens on a grid, which may be coarser than the picture. So the picture is also read pixel by pixel, into a *scan*. Its fine lines become walls on the grid, and at the end each pixel near a line is traced along the paper to a spot of the grid, whose color it takes. The screen and the saved pictures are both drawn from that tracing.

Paper that can't be traced to any room is *sealed*. Where close hatching has sealed a lot of it, that's a *patch*, which is one more room. Scribbles and dogs meet a patch as if its strokes had been rubbed out.

A *fence* is inked onto copies of the scan and the grid, and the rooms are found on those. The tracing then gives back the paper that it covered, before any color goes under a line.

The picture is read into two scans at once, with its *blue pencil* and without. The switch chooses between them, and applies the same rule to the grid.

The code for that is in site/src/rules, and reads best in this order: pencil, scan, walls, sketch, walking, race, plan, layer, tracing, patches, scribble, fence, fencing, footing. The words that its claims use are defined in walking, lines, sides and hatching, and the longer proofs are in rules/proofs. site/src/studio.stet has the state, errands.stet keeps the changes to it in order, views/ has the views, and gallery/ has the samples.

## The rules, and how each is checked

A spot is one pixel of the grid. It's *in the open* if the stick fits there with a pixel to spare at each end, and *wide* if it has paper all round it. A dab is a point of a scribble. The proofs are about calls that return, and start from a scan or a grid of ink and paper. They end at the bytes of the color layer. rules/promises.stet has those that go all the way from the picture's pixels to their colors. They suppose that the page has a wide spot, so one that's hatched from edge to edge is only tested. The sizes in the rules for patches and lone specks are shared by the claims and the code, and only tests check them.

**Color never escapes into another room through a gap narrower than the stick.**
- Proved: the page says that the stick fits just where its disc touches no ink and no edge of the page. The ink that's rubbed out of a patch doesn't count.
- Proved: two spots in the open are in one room exactly when the stick can be carried from one to the other.
- Proved: two spots are never in one room if there's any shorter stick that can't be carried between them, as long as both are a quarter plus two pixels wider than that one.
- Proved: a spot only gets the color of a dab in its own room, and the scan's pixels in a wide spot show that spot's color.
- Proved: a scribble leaves dabs only in rooms whose paper it touched, and leaves one in each room that it ran through in the open. On paper that the grid has sealed off, it touches the room whose color shows at the spot's middle, or else the patch that it's in.
- Only tested: that a scribble in a corner leaves its dab on its own side of an outline, where a gap makes one room of both sides.
- Only tested: that any other pocket is a corner, and that a tapering corner fills to its tip.
- Only tested: where the border falls in and beside a gap. On straight walls, it's within two pixels of the wall.

**Color never crosses an unbroken line into another room.**
- Proved: any ink but dust is a line, and no step between two spots of paper crosses one, from middle to middle. A stroke that's longer than dust can be loses no pixel to the dust rule, however fine it is.
- Proved: ink that shows on the grid stays a wall unless its spot has a lone speck, and any other wall has ink within half a step of its middle.
- Proved: paper that's joined to a room only shows the color of a dab that a paint bucket could get to from there, even in the narrowest strip beside a wall. The bucket ignores dust, and flecks of ink in a wide spot. This leaves out a dab that the grid has sealed off. A scribble leaves none of those outside a patch, but a coloring from an older version may have one.
- Proved: a scribble's dabs are just where they were when the picture is opened again, if it gives the same scan and grid. An older dab that's now on a wall moves only to a spot that its middle is joined to, or if that's ink, that a pixel within half a spot is. None is dropped if its middle is joined to a room.
- Only tested: reading the picture into the scan and scaling it to the grid, that all the dust is found, and that the pack's dabs are each in their own room.
- Only tested: which side's color goes under a line, or into a lone speck or sliver.

**A patch of close hatching is one room, and coloring it changes no other.**
- Proved: the patches that are found are just those that the rule under Choices and limits gives. None is missed, and two are one only if a chain of sealed paper and the ink near it links them. Where there are fences, that rule leaves out the spots that they cut, and finding the ink that's cut beyond a fence's end is only tested.
- Proved: at any stick, each patch adds just one room. It takes none of another room's own paper, and every spot outside a patch stays in the room that it was in.
- Proved: all of a patch's sealed paper shows its color, and no paper that's joined to another room does. A tap on a spot of a patch, whose middle is sealed paper, means no other room.
- Proved: the only ink that's rubbed out for scribbles and dogs is a patch's, where it has no paper beside it but that patch's. The rest is still in their way.
- Proved: a scribble changes the dabs of only the rooms that it leaves fresh ones in, or wipes. A dab that's under a fence goes with the room that it counts for.
- Checked each time that patches are added to a plan: that they add no wall to its sketch, and take none from outside themselves.

**Color never crosses a fence into another room, or gets round its end through a gap narrower than the stick.**
- Proved: a fence's pixels are an unbroken chain through all its points. Each one that's on the page is ink on the scan that's traced, and its spot is a wall that's in no patch and is never rubbed out. No ink is lost from that scan. So the proofs above hold with fences for lines, which leaves out the paper in a fence's own spots.
- Proved: a dab only counts from paper that's in a room. One that's on a room's own paper or a patch's floor always counts, and for that room.
- Only tested: that the chain keeps to the stroke between its points, that the colors meet on it, and that none gets to the paper under a fence from behind a line.
- Only tested: that a fence right across a patch splits it, and that one which stops inside doesn't.
- Only tested: that a dab or a tap that's under a fence counts for one side.

**Putting up a fence and taking it down leaves every pixel as it was.**
- Proved: it gives back the very same coloring.
- Proved: a tap takes down the fence whose distance is least, the newest if they tie, and none beyond 8 screen pixels. Measuring the distances is only tested.
- Only tested: that the same coloring gives the same pixels, on the screen and when it's saved, even if the sketch was opened again in between.

**With the switch on, blue pencil holds no color back.**
- Proved: on white paper, a pixel of any of the four blues under Choices and limits is too bright to be ink, at any opacity.
- Proved: the rule never makes a pixel darker. It only lightens one that has more blue than green and more green than red, and never beyond its blue part, so one that's dark in every part is still ink. As they're read, the scan without the pencil has no ink that the other hasn't.
- Only tested: the exact hues, grey and cream paper, that the scan and the grid both follow the rule, and that the tools, the pack, the gaps and the saved layer follow the switch. The proofs above hold for whichever scan is in use.

**Turning the switch and turning it back leaves every pixel as it was.**
- Proved: it gives back the very same coloring, with every dab.
- Proved: a dab that's found to be on the pencil counts for no room, unless it's on a room's own paper or a patch's floor. Finding those dabs is only tested, and so is that no turn makes a dab count for open paper behind an inked line.
- Only tested: that the pixels are the same, on the screen and when they're saved, even if the sketch was opened again in between.

**Every filled pixel has exactly one color, and a disputed corner goes to the area that reaches it first.**
- Proved: each spot is clear, or solid in the color of one dab. A room that has a dab has no clear spot. If the page has a wide spot at all, every spot and every pixel of the scan is in some room.
- Proved: at any size, each pixel of the layer has the color of the scan's pixel under its middle, so no colors are mixed.
- Proved: all areas spread as round ripples of one speed. In each tick of a race, none takes a spot that its ripple hasn't got to or its stick doesn't fit, and none leaves a neighbor free that it could have taken. A spot that's taken is never taken back.
- Proved: if the stick can be carried from a dab to a spot of its room in so many steps, the spot has that dab's color, or that of a dab within 1.42 times as many pixels. This leaves out the corners, and rooms that are too small for the stick.
- Only tested: that in a bare room the nearest dab wins, to within two pixels, and that two rooms split a passage where their shorter sticks meet. Round an obstacle, color can go up to 1.4 times as fast in some directions.

**The line drawing is never changed.**
- Proved: measuring a sketch and finding its rooms leave its ink as it was. No other module can write to it.
- Checked by the compiler: only line_art.stet can reach the picture's own canvas. It hands that to canvases.stet to be copied, and that neither draws on it is only tested.
- Only tested: that no pixel of the lines on the screen changes, after each tool, the pack, a new stick, Wipe all and Undo. The same script checks that the saved picture is the lines over the saved layer, pixel for pixel, and that a blank layer has no lines or fences in it. Another checks that a picture which has to be shrunk keeps every hairline.

**The page uses those rules.** Stet's claims about a page's handlers are experimental.
- Proved: a scribble goes through them with its own stroke, color and tool, and starts from the dabs that are there. The pack only adds dabs. Nothing but those two and Wipe all calls `set_dabs`. Removing a sketch erases it and its colors only after a yes. The demo scribbles only on the garden.
- Checked by the compiler: scribbles, fences, turns of the switch, the pack, Wipe all, Undo, Redo and Save all go through one queue.
- Only tested: that each of those is carried out and kept, in the order that they were asked for, and before another sketch opens. The claims would pass a handler that did nothing.
- Only tested: the other ways in which the dabs change, which are undo, opening a picture and following another tab.
- Only tested: that the workers' scan, sketch, plan and tracing all belong to the picture that's open, and that the layer's bytes reach the screen and both saved pictures. The scripts in test/ compare every pixel of those with a paint bucket's answer.

Everything else is only tested: telling ink from paper, whether a scribble means a room that it only grazed, the dogs' runs, storage, and opening, dropping or pasting a picture.

## Choices and limits

- **A pocket that's too small for the stick** is a room if it's wider than its way in by a quarter plus two pixels. To be exact, take the shortest stick that can't get in, add a quarter of it (rounded down) and 2, and see whether a stick of that length fits anywhere inside. So a break of 14 needs a width of 19, and the stick that you've chosen makes no difference. Any other pocket counts as a corner of the room outside, though a stick that fits in it and not through its way in still makes it a room. A sealed speck or sliver that's under three of the stick's pixels across is never a room by itself.
- **A patch** is where such specks or slivers, with the strokes between them, fill a square 8 of the stick's pixels across. Only strokes up to 6 thick count. On an A4 page that's a square of 1.4 mm and strokes of 1 mm. From that square the patch takes in all the ink within 3 of its sealed paper, then any sealed paper that this ink touches, and so on. So hatched shapes that touch are one patch, and a doubled outline that runs into a patch is part of it.
- Any other sealed paper is a lone speck or sliver, and takes the color of whichever room is nearest, which may be the one outside the outline. That goes for a hatched strip under 8 wide, and for the cut-off cells at the edge of hatching that's so coarse that its whole cells are rooms. On an A4 page, diagonal cross-hatching is that coarse from about 0.85 mm between strokes.
- Ink that's more than 3 from any sealed paper is solid, even inside a patch, and a tap on it colors nothing.
- **Screentone doesn't work.** Its dots can cut a page into thousands of rooms, so color the line art before you add it.
- Any narrow place stops the stick, whether or not it's a break in a line. So a long stick cuts a picture into more rooms, and a scribble has to visit each.
- A scribble that slips a little over a line doesn't color the next room. One in a corner starts the dog at the nearest spot that it can walk to where the stick fits. That goes for Share too, so to give a narrow arm of a room its own color, shorten the stick until it fits there.
- **A fence** is a wall on each of the stick's pixels that its stroke runs over. It's never dust or hatching, and its colors meet on the stroke. Each part of a room that it splits keeps the scribbles that lie in it. No fence moves or removes a scribble, so taking one down gives back the picture that was there.
- A tap with Fence takes down the nearest one within 8 screen pixels, or the newest if they tie. Wipe and Wipe all leave fences standing. Putting one up, taking one down and taking all down are each a step for Undo.
- A fence splits a patch if it gets to the outline on both sides. One that stops short inside a patch doesn't, however small the gap, since a patch is one room at any stick. It can also make a patch, by closing off hatching that was open to a room.
- **A piece that's too small to be a patch** is one with no square of 8 left that's clear of fences. It isn't a room, and nor is any other piece under 3 across. Where the fence cut through its paper, it takes the color from across the fence. The rest of it is lone specks and slivers, and a dab in one of those colors nothing while the fence stands.
- A dab or a tap that's under a fence counts for one side. A dab whose stick is caught on a fence starts its dog where the stick fits, as one in a corner does. Where fences cut a dab's whole room to slivers, it colors nothing until they come down, since the nearest room is behind a line.
- A scribble is kept only where the stick fitted. So a part that a fence cuts off goes blank if the scribble only ran along its edge, or into a corner of it.
- A press that moves no more than 4 screen pixels is a tap, or 10 for a finger, so zoom in to draw a shorter fence.
- **Blue pencil** is any pixel whose hue is from 190° to 225°, and whose blue part alone is too bright to be ink. On white paper that's a blue part of 183 (#b7) or more, as in #a4dded, #7fb8e6, #5aa0e0 and #4a90d9. So pencil is paper however lightly it's laid on, and black ink that's drawn over it is still ink, however fine.
- The rule goes by color alone. It takes a bright blue pen for pencil, and a pale bluish grey, and a dark blue hairline that has come out pale, if it has such a hue or lies on the pencil. Solid navy, steel blue (#4682b4), pure blue (#0000ff), violet and turquoise are still lines. So is pencil that strongly tinted paper or a wash has pushed out of those hues, or darkened. A JPEG dulls the color of fine strokes, so bits of pencil that's only a pixel or two wide may stay.
- The switch starts off, and is kept with each sketch's colors. Each turn is a step for Undo, and no turn moves or removes a scribble. If pencil had sealed some inked hatching into a patch, a dab on one of those strokes counts for the paper beside it, or colors nothing while that's only lone slivers.
- **A scribble that's on the pencil colors nothing while the switch is off,** since the nearest paper may be behind an inked line. That goes dab by dab, so the parts beside the pencil color the rooms that they're in, and one in a patch of pencil hatching colors the patch. A dab that colors nothing is kept, even if you fill or wipe the rooms round it, and counts again when the switch is on. Only Wipe all removes it meanwhile.
- While the rooms are being found, a scribble or a Save waits for them, and whatever you do next waits its turn. Only the stick changes at once. The switch for blue pencil moves when it's pressed, but takes effect in its turn.
- Removing a sketch closes it in every tab.
- Your own picture is scaled to a grid of one to two million pixels, at most 2,000 along a side, and the stick is measured in those. Gaps are rounded to the grid too, so one in a hairline that's a fraction of a spot narrower than the stick may let it through. The picture is saved at its own size, up to 8,192 along a side. In a larger one every line is still a wall, but a hairline comes out paler, and a crack of a pixel or two may close up.
- Ink is whatever is under 72% as bright as the brightest tenth of the page, so a photo with shadows on it won't work well, and dark toned paper with a wide white margin counts as ink. It's looked for at the picture's own size, and a line is a wall however fine it is.
- **Dust** is ink that fits in a square one of the stick's pixels across, and has no other ink within half that. Both are rounded up, so on an A4 page they're 5 and 3 pixels at 600 dpi, and 3 and 2 at 300. Dust isn't a wall, with one exception for dotted lines: a speck that's heavy enough to be ink on the grid stays there if it has other ink within five such squares. A picture that's no larger than the grid has no dust.
- A coloring that was kept before fine lines were seen opens with each dab on the side of the line that it was put on. A dab that's now sealed in a lone sliver is dropped, and one in a patch colors the patch.
- An A4 page at 600 dpi opens in three to five seconds, and saves in about one and a half. A hatched shadow adds about a second to opening it, and hatching from edge to edge doubles the time. A fence across a gap takes effect in about two thirds of the time that its page takes to open. One from corner to corner, or on a page that's hatched all over, takes nearly as long as opening, and so can a scrawl that makes hundreds of rooms, or longer. A turn of the switch for blue pencil takes about two thirds of the time too.
- Rooms are found in a worker, but a race is run on the page's thread. On a test scan with 4,000 rooms, letting the pack finish paused the page for two seconds.

## Stet's parts

The page uses the look, icons, dialog, toasts, menus, tooltips, shortcuts, uploads, extra/undo and extra/gestures, and the rules and buttons of extra/zoomable. It leaves out the `Zoomable` view, which takes a drag for panning where this page needs it for scribbling, and the uploads queue, since nothing is sent anywhere.
