#!/usr/bin/env python3
"""Lone specks don't cut up the rooms of a print-size page, but a row of them is a line."""
import sys

sys.dont_write_bytecode = True
from lib.page import expect, open_page

with open_page() as page:
    found = {}
    for width, height, speck in [(2480, 3508, 2), (4961, 7016, 2), (4961, 7016, 4)]:
        page.open(width, height, f"""
            for (let y = 50; y < {height}; y += 50) {{
              for (let x = 50; x < {width}; x += 50) pen.fillRect(x, y, {speck}, {speck});
            }}
            pen.lineWidth = {speck};
            pen.setLineDash([{speck}, {speck}]);
            pen.strokeRect(525, 525, 1000, 1000);
        """)
        found[width, speck] = page.status()

    expect("a dotted box in the dust", found, {key: "0 of 2 rooms colored" for key in found})
