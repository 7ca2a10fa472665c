#!/usr/bin/env python3
"""A fence leaves no seam while it stands, and no trace once it's down."""
import sys

sys.dont_write_bytecode = True
from lib.page import expect, open_page

with open_page() as page:
    page.open(1000, 1000, """
        inkBox(pen, 200, 200, 799, 799, 4);
        pen.fillStyle = "white";
        pen.fillRect(400, 200, 200, 4);
    """)
    page.fill(500, 500, "#ff0000")
    page.fence((390, 202), (610, 202))
    page.fill(100, 100, "#0000ff")
    page.click("Fence")
    for item in ["The whole picture", "Just the color layer"]:
        page.save(item)
        expect(f"the wrong pixels down the middle of {item}", page.run("""countPixels(saved, (pixel, x, y) =>
          x === 500 && y <= 790 && !((pixel === BLUE && y < 205) || (pixel === RED && y > 199)))"""), 0)

    page.remember()
    page.fence((190, 500), (810, 500))
    expect("whether a fence through the tap changes the picture", page.count_changes() > 0, True)
    page.fence((300, 500))
    expect("what's changed once it's down", page.count_changes(), 0)

    # Here the fences run through hatching, dust, and a room that two colors share.
    page.open(2480, 3508, """
        inkShapes(pen, 5);
        pen.fillStyle = "black";
        for (let x = 40; x < 2480; x += 40) pen.fillRect(x, 1170, 1, 1);
        pen.rect(520, 1000, 200, 400);
        pen.clip();
        for (const degrees of [45, -45]) inkHatching(pen, degrees, 7, 2);
    """)
    page.fill(1240, 1170, "#ff0000")
    page.fill(620, 1170, "#00ff00")
    page.scribble("Share", "#0000ff", (1240, 2340))
    page.click("Let the pack finish")
    page.remember()
    page.fence((10, 1170), (2600, 1170))
    page.fence((1240, 10), (1240, 2340), (300, 880), (2200, 880))
    expect("whether the fences change the picture", page.count_changes() > 0, True)

    # The sketch is opened afresh while they stand.
    page.reopen()
    page.click("Take down all the fences")
    expect("what's changed once they're down", page.count_changes(), 0)
