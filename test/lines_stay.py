#!/usr/bin/env python3
"""No pixel of the lines changes, on the screen or when it's saved, whatever is done to the colors."""
import sys

sys.dont_write_bytecode = True
from lib.page import expect, open_page

with open_page() as page:
    # The dogs get to run, since other code draws their colors.
    page.send("Emulation.setEmulatedMedia", features=[{"name": "prefers-reduced-motion", "value": "no-preference"}])
    page.open(1500, 1200, """
        inkShapes(pen, 7);

        // This box has a gap, so the stick makes a difference.
        inkBox(pen, 700, 700, 800, 800, 3);
        pen.fillStyle = "white";
        pen.fillRect(740, 700, 16, 3);
        pen.fillStyle = "black";
        pen.fillRect(700, 20, 2, 2);
        pen.rect(340, 500, 70, 200);
        pen.clip();
        for (const degrees of [45, -45]) inkHatching(pen, degrees, 4, 1.5);
    """)
    page.run("linesAtFirst = pixelsOf(find('#lines')); flatsBefore = pixelsOf(find('#flats')); null")
    expect("the lines show", page.run("countPixels(linesAtFirst, (pixel) => !isPaper(pixel)) > 1000"), True)

    steps = {
        "fill": lambda: page.scribble("Fill", "#ff0000", (20, 20)),
        "share": lambda: page.scribble("Share", "#0000ff", (1480, 1180)),
        "fill a patch": lambda: page.scribble("Fill", "#00ff00", (375, 600)),
        "the pack": lambda: page.click("Let the pack finish"),
        "wipe": lambda: page.scribble("Wipe", "#00ff00", (187, 100)),
        "another stick": lambda: page.set_stick(2),
        "a fence": lambda: page.fence((0, 300), (1520, 320)),
        "wipe all": lambda: page.click("Wipe all"),
        "undo": lambda: page.click("Undo"),
    }

    for name, step in steps.items():
        step()
        expect(f"what {name} changes", page.run("""{
          const flats = pixelsOf(find('#flats'));
          const hasNewColors = countDifferences(flats, flatsBefore) > 0;
          flatsBefore = flats;
          ({ hasNewColors, lines: countDifferences(pixelsOf(find('#lines')), linesAtFirst) })
        }"""), {"hasNewColors": True, "lines": 0})

    # The fence is showing while the pictures are saved.
    page.click("Fence")
    page.save("Just the color layer")
    page.run("layer = saved; null")
    page.save("The whole picture")
    expect("the pixels that aren't the lines over the layer", page.run("""{
      const lines = pixelsOf(picture);
      countPixels(saved, (pixel, x, y) => !isMultiplied(pixel, layer.at(x, y), lines.at(x, y)))
    }"""), 0)

    page.click("Wipe all")
    page.save("The whole picture")
    expect("the pixels that differ once it's wiped", page.run("countDifferences(saved, pixelsOf(picture))"), 0)
    page.save("Just the color layer")
    expect("what's left in the layer", page.run("countPixels(saved, (pixel) => pixel !== CLEAR)"), 0)
