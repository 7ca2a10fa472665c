#!/usr/bin/env python3
"""A scribble in a penciled shadow counts on its own side of the ink, once the pencil is ignored."""
import sys

sys.dont_write_bytecode = True
from lib.page import expect, open_page

with open_page() as page:
    found, wanted = {}, {}

    def check(stroke, colors):
        page.scribble("Fill", "#ff0000", *stroke)
        page.run("before = pixelsOf(find('#flats')); null")
        page.turn_switch()
        found[str(stroke)], wanted[str(stroke)] = page.colors(*colors), list(colors.values())
        page.turn_switch()
        expect("what's changed once it's off again", page.run("countDifferences(pixelsOf(find('#flats')), before)"), 0)
        page.click("Wipe all")

    page.open(1000, 1000, """
        pen.fillStyle = "#5aa0e0";
        for (let x = 400; x <= 600; x += 4) pen.fillRect(x, 780, 2, 102);
        for (let y = 780; y <= 880; y += 4) pen.fillRect(400, y, 202, 2);
        inkBox(pen, 200, 200, 800, 800, 4);
    """)
    for stroke, inside, outside in [
        ([(502, 786)], "red", "blank"),
        ([(502, 870)], "blank", "red"),
        ([(430, 786), (570, 786), (430, 790)], "red", "blank"),
        # The first of these only slips over the outline, and the second goes well beyond it.
        ([(430, 786), (500, 786), (510, 810), (520, 786), (570, 786)], "red", "blank"),
        ([(430, 786), (570, 786), (570, 860)], "red", "red"),
    ]:
        check(stroke, {(500, 500): inside, (100, 100): outside})

    page.open(4961, 7016, """
        pen.save();
        pen.ellipse(2400, 4000, 700, 220, 0, 0, 2 * Math.PI);
        pen.clip();
        pen.fillStyle = "#5aa0e0";
        for (const degrees of [45, -45]) inkHatching(pen, degrees, 14 / Math.SQRT2, 4);
        pen.restore();
        strokeRing(pen, 2400, 3000, 900, 8, "black");
    """)
    for x in [2100, 2700]:
        check([(x, 3820)], {(2400, 3000): "red", (300, 300): "blank"})

    expect("the strokes that came out wrong", {key: it for key, it in found.items() if it != wanted[key]}, {})
