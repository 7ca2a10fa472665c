#!/usr/bin/env python3
"""Every closed shape is a room, at any size of page, as it would be to a paint bucket."""
import sys

sys.dont_write_bytecode = True
from lib.page import expect, open_page

# From a picture that's enlarged to make the grid, to one that's too large to be kept at its own size.
SIZES = [(500, 700), (1100, 1500), (1700, 2200), (2480, 3508), (4961, 7016), (6600, 10200), (17000, 3000)]

with open_page() as page:
    found = {}
    for width, height in SIZES:
        page.open(width, height, f"inkShapes(pen, {width})")

        # The shortest stick finds any hole in a line.
        page.set_stick(2)
        found[width, height] = page.status()

    expect("24 shapes", found, {size: "0 of 25 rooms colored" for size in SIZES})
