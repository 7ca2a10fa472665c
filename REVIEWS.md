# Reviews

## 2027-01-09, of b22313c

I drove the built page in Chromium, and found three bugs. Unless it says otherwise, a picture is 1000 by 1000 on white, the stick is 36 and the tool is Fill. The *box* has a black outline 4 thick, with its outer corners at (200, 200) and (800, 800). The *switch* is "Ignore blue pencil".

These were all right:
- 18 random runs of 22 steps on penciled pictures up to A4 at 300 dpi, with every tool, fences, the switch, the stick and the pack. Undo, Redo, two turns of the switch and opening the sketch again each gave the same pixels, and the pack left no hole.
- JPEGs that are turned by EXIF, files cut short, a file that's replaced after it's opened, a second tab, and Ctrl+Z on the switch and on the pad.
- Pictures of 1 by 1, 1 by 9000 and 9000 by 2, and ones that are all black, all blue or all hatched.
- A4 at 600 dpi with screentone, noise and blue graph paper, with the dogs running. With up to 60,068 rooms, no step took over 6 seconds.

### Bugs

**1. A tap inside an inked shape colors the background once the switch is on.**
- Input: the box, inked over a mesh of #5aa0e0 that fills x = 400 to 601 and y = 780 to 881. Its strokes are 2 thick and start every 4, both ways, so the box's bottom side runs through it. With the switch off, tap red at (502, 786), which is inside the box. Turn the switch on.
- Right: (500, 500) is red and (100, 100) is blank, as they are if the switch is turned before the tap. The tap never touched the outside, the outline is unbroken, and README.md says that color never crosses such a line into another room.
- Seen: the whole background is red, and the box is blank, even where it was tapped. There's no message. A scribble through (430, 786), (570, 786) and (430, 790) does the same, and so does the saved layer.
- It happens with an ordinary shadow too. On a page of 4961 by 7016, ink a ball 8 thick, of radius 900 round (2400, 3000). Under it, hatch an ellipse of radii 700 and 220 round (2400, 4000) in #5aa0e0, along both diagonals, with strokes 4 thick every 14. Taps inside the ball at (2100, 3820) or (2700, 3820) color the background. Five others nearby colored the ball.

**2. In a good JPEG, broad blue pencil still holds color back with the switch on.**
- Input: the box, inked over eight smooth rings of #4a90d9. They're 6 wide and of radius 200, round (380, 500), (415, 500) and so on to (625, 500). Save it from a canvas as a JPEG of quality 0.9, open that, turn the switch on, and tap red at (500, 500).
- Right: 2 rooms, and a box that's all red, as with the PNG. With the switch on, blue pencil holds no color back, and README.md excepts only a JPEG's pencil "that's only a pixel or two wide".
- Seen: 17 rooms. Two thirds of the box is blank, including (250, 250), and the red has jagged borders across bare paper. At quality 0.8 there are 35 rooms, against 38 with the switch off. In #5aa0e0, rings 3 wide gave 14 rooms at 0.8, and wider ones were right. So was the fill of a single ring.

**3. Going back to the open sketch while a dropped one waits leaves the page stuck.**
- Input: open a page of 4961 by 7016 that's hatched in black along both diagonals, with strokes 3 thick every 14, but for a white square from (1000, 1000) to (4000, 4000). Without waiting for the rooms, turn the switch on, tap at (1500, 1500), drag a fence from (900, 2000) to (4100, 2000), and tap at (1500, 3500). Drop a small picture on the page. Then open Sketches, and pick the large page again. I took four to five seconds over all of that, and it happened both times. A plain A4 page with just the turn and one tap did it when I took one second, and not when I took two.
- Right: the large page is open with its colors, and can be worked on.
- Seen: it says "Sniffing out the rooms…", and still did after 85 seconds. After a tap, which colors nothing, no other sketch will open. Moving the stick frees it. So does a reload, which keeps the earlier colors and loses the taps that were made while it was stuck.

### For the owner to decide

README.md gives each of these as a limit. I tried them, and they could hurt someone.
- **A tap in a sliver between the pencil and the ink can color the background.** Draw #5aa0e0 across the inside of the box from y = 206 to 213, and tap red at (500, 204) with the switch off. All the outside goes red. It stays so with the switch on, when the tap is plainly in the box. Inking beside a rough leaves many such slivers.
- **A color that was painted over comes back.** Give the box a cross of #5aa0e0 at x = 498 to 501 and y = 498 to 501. With the switch on, tap green at (500, 300). Turn it off, fill all four quarters red, and turn it on. There's green round (500, 300) again.
- **Hatched shapes that touch can't have different colors without a fence.** With two hatched squares side by side, a tap in one colored both, through an unbroken outline 4 thick.
- **A long strip is saved smaller, with no message.** The layer of a picture of 800 by 16,000 came out 409 by 8,192, so it no longer fits the artist's lines.
- **On a page that's nine tenths black, dark grey isn't ink.** In a white panel of 300 by 300, a fill went straight through a closed outline 4 thick in #333333.
- **A bright blue pen is taken for pencil.** Where part of the box's outline was #1e90ff, the switch made one room of inside and outside.
