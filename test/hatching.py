#!/usr/bin/env python3
"""The sky's color stays out of close hatching on an A4 page at 600 dpi."""
import math
import sys

sys.dont_write_bytecode = True
from lib.page import expect, open_page

with open_page() as page:
    found = {}

    def count_wrong(what, is_wrong):
        page.save("Just the color layer")
        found[what] = page.run(f"""{{
          const lines = pixelsOf(picture);
          countPixels(saved, (pixel, x, y) => isPaper(lines.at(x, y)) && ({is_wrong}))
        }}""")

    page.open(4961, 7016, """
        pen.lineWidth = 2;
        pen.strokeRect(501, 501, 999, 999);
        for (let y = 510; y <= 1490; y += 10) pen.fillRect(500, y, 1001, 2);
    """)
    is_in_box = "Math.min(x, y) >= 500 && Math.max(x, y) <= 1500"
    page.fill(3000, 5000, "#0000ff")
    count_wrong("a blank box", f"pixel !== ({is_in_box} ? CLEAR : BLUE)")
    page.fill(1000, 1005, "#ff0000")
    count_wrong("a red box", f"pixel !== ({is_in_box} ? RED : BLUE)")

    # The distance between the lines may be taken square to them, or along a row.
    for apart in [12, 16, 12 / math.sqrt(2), 16 / math.sqrt(2)]:
        page.open(4961, 7016, f"inkBall(pen, {apart})")
        page.fill(300, 300, "#0000ff")
        page.fill(2200, 2800, "#ff0000")
        count_wrong(
            f"a ball with lines {apart:.1f} apart",
            "pixel === BLUE && x >= 2400 && y >= 3000 && Math.hypot(x - 2400, y - 3000) < 900")

    expect("pixels of the wrong color", found, {what: 0 for what in found})
