#!/usr/bin/env python3
"""A shape that's hatched all over is one room, even if it's the whole of an A4 page at 600 dpi."""
import sys

sys.dont_write_bytecode = True
from lib.page import expect, open_page

with open_page() as page:
    found = {}

    def count_wrong(what, wanted):
        page.save("Just the color layer")
        found[what] = page.count_paper(f"pixel !== ({wanted})")

    page.open(4961, 7016, """
        inkBox(pen, 500, 500, 1500, 1500, 2);
        for (let y = 510; y <= 1490; y += 10) pen.fillRect(500, y, 1001, 2);
    """)
    is_in_box = "Math.min(x, y) >= 500 && Math.max(x, y) <= 1500"
    page.fill(3000, 5000, "#0000ff")
    count_wrong("a blank box", f"{is_in_box} ? CLEAR : BLUE")
    page.fill(1000, 1005, "#ff0000")
    count_wrong("a red box", f"{is_in_box} ? RED : BLUE")

    page.open(4961, 7016, "inkHatching(pen, 45, 12, 3); inkHatching(pen, -45, 12, 3)")
    page.fill(3000, 5000, "#ff0000")
    count_wrong("a red page", "RED")

    expect("pixels of the wrong color", found, {what: 0 for what in found})
