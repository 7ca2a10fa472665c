#!/usr/bin/env python3
"""The color layer of an A4 page at 600 dpi has no flecks beside a fine line."""
import sys

sys.dont_write_bytecode = True
from lib.page import expect, open_page

with open_page() as page:
    page.open(4961, 7016, "inkBox(pen, 500, 500, 1500, 1500, 2)")
    page.fill(1000, 1000, "#ff0000")
    page.save("Just the color layer")
    box = page.run("""({
      size: [saved.width, saved.height],
      holes: countPixels(saved, (pixel, x, y) =>
        Math.min(x, y) >= 502 && Math.max(x, y) <= 1498 && pixel !== RED),
      flecks: countPixels(saved, (pixel, x, y) =>
        (Math.min(x, y) < 500 || Math.max(x, y) > 1500) && pixel !== CLEAR),
      runsUnderTheLine: [[501, 900], [900, 501], [1499, 900], [900, 1499]].every(
        ([x, y]) => saved.at(x, y) === RED),
    })""")

    page.open(4961, 7016, "strokeRing(pen, 2480, 3508, 1240, 4, 'black')")
    page.fill(2480, 3508, "#ff0000")
    page.save("Just the color layer")
    circle = page.run("""{
      const lines = pixelsOf(picture);
      const isInside = (x, y) => (x + 0.5 - 2480) ** 2 + (y + 0.5 - 3508) ** 2 < 1240 ** 2;
      ({
        holes: countPixels(saved, (pixel, x, y) => pixel !== RED && isPaper(lines.at(x, y)) && isInside(x, y)),
        flecks: countPixels(saved, (pixel, x, y) => pixel !== CLEAR && isPaper(lines.at(x, y)) && !isInside(x, y)),
        mixed: countPixels(saved, (pixel) => pixel !== RED && pixel !== CLEAR),
      })
    }""")

    expect("the box and the circle", (box, circle), (
        {"size": [4961, 7016], "holes": 0, "flecks": 0, "runsUnderTheLine": True},
        {"holes": 0, "flecks": 0, "mixed": 0},
    ))
