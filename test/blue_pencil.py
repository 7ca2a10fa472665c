#!/usr/bin/env python3
"""Blue pencil holds no color back while it's ignored, and two turns of the switch leave no trace."""
import sys

sys.dont_write_bytecode = True
from lib.page import expect, open_page

with open_page() as page:
    page.open(1000, 1000, """
        inkBox(pen, 200, 200, 799, 799, 4);
        pen.fillStyle = "#5aa0e0";
        pen.fillRect(498, 204, 4, 592);
        pen.fillRect(204, 498, 592, 4);
    """)
    page.fill(300, 300, "#ff0000")
    page.turn_switch()
    page.save("Just the color layer")
    expect("the pixels in the box that aren't red", page.run("""countPixels(saved, (pixel, x, y) =>
      Math.min(x, y) >= 210 && Math.max(x, y) <= 790 && pixel !== RED)"""), 0)

    page.turn_switch()
    page.fill(700, 700, "#00ff00")
    page.remember()
    page.turn_switch()
    expect("whether a turn changes the picture", page.count_changes() > 0, True)
    page.turn_switch()
    expect("what's changed once it's off again", page.count_changes(), 0)

    # This tap is on a guide, and the sketch is opened afresh while that's a wall.
    page.turn_switch()
    page.fill(500, 300, "#ff0000")
    page.remember()
    page.turn_switch()
    page.reopen()
    page.turn_switch()
    expect("what's changed once it's on again", page.count_changes(), 0)

    page.click("Wipe all")
    page.save("The whole picture")
    expect("the pixels of ink and pencil that differ", page.run("countDifferences(saved, pixelsOf(picture))"), 0)
