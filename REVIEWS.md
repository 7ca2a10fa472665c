# Reviews

Bugs 1 to 5 have been fixed. The owner left the thirteen other points as they are, and README.md gives each as a limit.

## 2027-01-09, of 8559d95

I drove the built page in Chromium, where the review below didn't look, and found two more bugs. Both are in Share. Pictures, the stick and the *box* are as they are below, and so are that review's three bugs, since the code hasn't changed.

These were all right:
- 12 random runs of 42 steps with the dogs running, mostly with no wait between steps. They used the samples and pictures from 120 by 90 up, with every tool, the keys, zoom, and a window that changed size. The screen and the saved layer were the same after a reload.
- Touch at a phone's size, as Chromium emulates it: taps, a long press, a pinch, and taps on either side of a line at 756%.
- PNGs of 1 and 16 bits, clear paper, half-clear lines, and pages of 8192 by 8192, 14,031 by 19,843 and 1600 by 70,000.
- A tab that was frozen, or left and returned to with Back, while another tab colored the same sketch.
- The keys after a button has disabled itself, and with a dialog open.
- On A4 at 600 dpi, 40 fences, 40 Undos, 60 taps and 15 more pages in a row. Memory leveled off.
- Storage that fills up in the middle of the work. The page says so, and asks before a reload.

I didn't try a real touch screen or another browser.

### Bugs

**4. One notch of the stick takes away a color that shared a room.**
- Input: in the box, Fill red at (300, 500), and Share green at (785, 500). Green has the right of the box, 154,358 pixels. Move the stick from 36 to 38.
- Right: nearly the same picture, with (700, 500) green. The box is bare and has no gaps, so the stick changes no room. README.md says that the picture is worked out again from your scribbles, that one in a corner starts its dog where the stick fits, and that in a bare room the nearest dab wins. The same two taps, made at 38, give green 154,954 pixels.
- Seen: green is a speck of 101 pixels, and the rest of the box is red, in the saved layer too. There's no message. Going back to 36 brings it back, but someone who lengthened the stick for a leak elsewhere may not notice.
- It happens with strokes too. Fill red from (300, 300) to (300, 700), and Share green from (775, 300) to (775, 700). At 44, green falls from 154,954 pixels to 9,308, and (740, 500) is red.

**5. In a room that's narrower than the stick, Share can give one color only a speck.**
- Input: a closed ribbon, with a black outline 4 thick and its outer corners at (196, 496) and (804, 534). It's 30 wide inside, and counts as a room. Fill red at (250, 515), and Share green at (750, 518).
- Right: each color has about half, and (700, 515) is green, since in a bare room the nearest dab wins. That's what happens with green at (750, 515), or with the stick at 20. README.md leaves such a room out of a proof, but not out of the rule. Its advice to shorten the stick is for a narrow arm of a wider room.
- Seen: green gets 101 pixels and red 20,423, including (700, 515) and (790, 515), which is behind the green tap. There's no message, and the saved layer is the same. With red at (250, 518) and green at (750, 515), it's red that's left a speck.
- It went wrong for 3 of 20 pairs of taps at random heights, and 4 of 12 pairs of zigzag scribbles. Ribbons 20, 24, 28, 34 and 36 wide did it too, and ones 40 and 60 wide didn't.

### For the owner to decide

These may be meant, but I tried them, and they could hurt someone. README.md gives the first two as limits.
- **A longer stick can make a leak.** Make the ribbon 24 wide inside, and break its top from x = 300 to 323. At 26 it's a room. At 36 it isn't, and a tap outside colors it to its far end, through a gap of 24. SPEC.md says that color never gets into another room through a gap narrower than the stick, and the page says "Leaking? Go longer."
- **A finely dotted outline holds nothing back.** On a page of 4961 by 7016, outline a square of 3000 with black dots of 3 by 3, one every 7 pixels. There's one room, and a tap inside colors the whole page, even at 76. Dots of 4 by 4 every 8 hold.
- **Wipe all can become final.** It doesn't ask first, and Undo is gone once you've looked at another sketch, or a second tab has so much as moved the stick.
- **A hand on the sheet stops a pen from coloring.** The stroke is dropped with no message, whether the hand or the pen came down first. The pad allows for that.
- **A pinch with one finger just off the sheet is a scribble,** and recolors the room under the other finger.
- **Zoomed in, a scribble that runs out of the frame colors rooms that can't be seen.** At 400%, one turned a green room red, all of it out of view.
- **"Color it in" empties the pad even if the sketch couldn't be kept.** There's a warning, but after a reload both are gone, though the pad's lines had been safe.

## 2027-01-09, of b22313c

I drove the built page in Chromium, and found three bugs. Unless it says otherwise, a picture is 1000 by 1000 on white, the stick is 36 and the tool is Fill. The *box* has a black outline 4 thick, with its outer corners at (200, 200) and (800, 800). The *switch* is "Ignore blue pencil".

These were all right:
- 18 random runs of 22 steps on penciled pictures up to A4 at 300 dpi, with every tool, fences, the switch, the stick and the pack. Undo, Redo, two turns of the switch and opening the sketch again each gave the same pixels, and the pack left no hole.
- JPEGs that are turned by EXIF, files cut short, a file that's replaced after it's opened, a second tab, and Ctrl+Z on the switch and on the pad.
- Pictures of 1 by 1, 1 by 9000 and 9000 by 2, and ones that are all black, all blue or all hatched.
- A4 at 600 dpi with screentone, noise and blue graph paper, with the dogs running. With up to 60,068 rooms, no step took over 6 seconds.

### Bugs

**1. A tap inside an inked shape colors the background once the switch is on.**
- Input: the box, inked over a mesh of #5aa0e0 that fills x = 400 to 601 and y = 780 to 881. Its strokes are 2 thick and start every 4, both ways, so the box's bottom side runs through it. With the switch off, tap red at (502, 786), which is inside the box. Turn the switch on.
- Right: (500, 500) is red and (100, 100) is blank, as they are if the switch is turned before the tap. The tap never touched the outside, the outline is unbroken, and README.md says that color never crosses such a line into another room.
- Seen: the whole background is red, and the box is blank, even where it was tapped. There's no message. A scribble through (430, 786), (570, 786) and (430, 790) does the same, and so does the saved layer.
- It happens with an ordinary shadow too. On a page of 4961 by 7016, ink a ball 8 thick, of radius 900 round (2400, 3000). Under it, hatch an ellipse of radii 700 and 220 round (2400, 4000) in #5aa0e0, along both diagonals, with strokes 4 thick every 14. Taps inside the ball at (2100, 3820) or (2700, 3820) color the background. Five others nearby colored the ball.

**2. In a good JPEG, broad blue pencil still holds color back with the switch on.**
- Input: the box, inked over eight smooth rings of #4a90d9. They're 6 wide and of radius 200, round (380, 500), (415, 500) and so on to (625, 500). Save it from a canvas as a JPEG of quality 0.9, open that, turn the switch on, and tap red at (500, 500).
- Right: 2 rooms, and a box that's all red, as with the PNG. With the switch on, blue pencil holds no color back, and README.md excepts only a JPEG's pencil "that's only a pixel or two wide".
- Seen: 17 rooms. Two thirds of the box is blank, including (250, 250), and the red has jagged borders across bare paper. At quality 0.8 there are 35 rooms, against 38 with the switch off. In #5aa0e0, rings 3 wide gave 14 rooms at 0.8, and wider ones were right. So was the fill of a single ring.

**3. Going back to the open sketch while a dropped one waits leaves the page stuck.**
- Input: open a page of 4961 by 7016 that's hatched in black along both diagonals, with strokes 3 thick every 14, but for a white square from (1000, 1000) to (4000, 4000). Without waiting for the rooms, turn the switch on, tap at (1500, 1500), drag a fence from (900, 2000) to (4100, 2000), and tap at (1500, 3500). Drop a small picture on the page. Then open Sketches, and pick the large page again. I took four to five seconds over all of that, and it happened both times. A plain A4 page with just the turn and one tap did it when I took one second, and not when I took two.
- Right: the large page is open with its colors, and can be worked on.
- Seen: it says "Sniffing out the rooms…", and still did after 85 seconds. After a tap, which colors nothing, no other sketch will open. Moving the stick frees it. So does a reload, which keeps the earlier colors and loses the taps that were made while it was stuck.

### For the owner to decide

README.md gives each of these as a limit. I tried them, and they could hurt someone.
- **A tap in a sliver between the pencil and the ink can color the background.** Draw #5aa0e0 across the inside of the box from y = 206 to 213, and tap red at (500, 204) with the switch off. All the outside goes red. It stays so with the switch on, when the tap is plainly in the box. Inking beside a rough leaves many such slivers.
- **A color that was painted over comes back.** Give the box a cross of #5aa0e0 at x = 498 to 501 and y = 498 to 501. With the switch on, tap green at (500, 300). Turn it off, fill all four quarters red, and turn it on. There's green round (500, 300) again.
- **Hatched shapes that touch can't have different colors without a fence.** With two hatched squares side by side, a tap in one colored both, through an unbroken outline 4 thick.
- **A long strip is saved smaller, with no message.** The layer of a picture of 800 by 16,000 came out 409 by 8,192, so it no longer fits the artist's lines.
- **On a page that's nine tenths black, dark grey isn't ink.** In a white panel of 300 by 300, a fill went straight through a closed outline 4 thick in #333333.
- **A bright blue pen is taken for pencil.** Where part of the box's outline was #1e90ff, the switch made one room of inside and outside.
