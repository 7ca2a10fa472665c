#!/usr/bin/env python3
"""The sky's color stays out of a ball's cross-hatched shadow, on an A4 page at 600 dpi."""
import math
import sys

sys.dont_write_bytecode = True
from lib.page import expect, open_page

with open_page() as page:
    found = {}

    # The distance between the lines may be taken square to them, or along a row.
    for apart in [12, 16, 12 / math.sqrt(2), 16 / math.sqrt(2)]:
        page.open(4961, 7016, f"inkBall(pen, {apart})")
        page.fill(300, 300, "#0000ff")
        page.fill(2200, 2800, "#ff0000")
        page.save("Just the color layer")
        found[apart] = page.count_paper("pixel === BLUE && Math.hypot(x - 2400, y - 3000) < 900")

    expect("blue pixels in the ball", found, {apart: 0 for apart in found})
