#!/usr/bin/env python3
"""A fence leaves no seam while it stands, and no trace once it's down."""
import sys

sys.dont_write_bytecode = True
from lib.page import expect, open_page

with open_page() as page:
    def remember():
        page.save("Just the color layer")
        page.run("before = [saved, pixelsOf(find('#flats'))]; null")

    def count_changes():
        page.save("Just the color layer")
        return page.run("countDifferences(saved, before[0]) + countDifferences(pixelsOf(find('#flats')), before[1])")

    page.open(1000, 1000, """
        pen.fillRect(200, 200, 600, 600);
        pen.fillStyle = "white";
        pen.fillRect(204, 204, 592, 592);
        pen.fillRect(400, 200, 200, 4);
    """)
    page.fill(500, 500, "#ff0000")
    page.fence((390, 202), (610, 202))
    page.fill(100, 100, "#0000ff")
    page.click("Fence")
    for item in ["The whole picture", "Just the color layer"]:
        page.save(item)
        expect(f"the wrong pixels down the middle of {item}", page.run("""countPixels(saved, (pixel, x, y) =>
          x === 500 && y <= 790 && !((pixel === BLUE && y < 205) || (pixel === RED && y > 199)))"""), 0)

    remember()
    page.fence((190, 500), (810, 500))
    expect("whether a fence through the tap changes the picture", count_changes() > 0, True)
    page.fence((300, 500))
    expect("what's changed once it's down", count_changes(), 0)

    # Here the fences run through hatching, dust, and a room that two colors share.
    page.open(2480, 3508, """
        inkShapes(pen, 5);
        pen.fillStyle = "black";
        for (let x = 40; x < 2480; x += 40) pen.fillRect(x, 1170, 1, 1);
        pen.rect(520, 1000, 200, 400);
        pen.clip();
        for (const degrees of [45, -45]) inkHatching(pen, degrees, 7, 2);
    """)
    page.fill(1240, 1170, "#ff0000")
    page.fill(620, 1170, "#00ff00")
    page.run("setField('Any color', '#0000ff')")
    page.click("Share")
    page.tap(1240, 2340)
    page.click("Let the pack finish")
    remember()
    page.fence((10, 1170), (2600, 1170))
    page.fence((1240, 10), (1240, 2340), (300, 880), (2200, 880))
    expect("whether the fences change the picture", count_changes() > 0, True)

    # The sketch is opened afresh while they stand.
    for title in ["'Harbor'", "`${pictureCount}`"]:
        page.click("Sketches")
        page.run(f"click({title}).then(() => settle({title}))")

    page.click("Take down all the fences")
    expect("what's changed once they're down", count_changes(), 0)
