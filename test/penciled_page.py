#!/usr/bin/env python3
"""On an A4 page at 600 dpi, the switch for blue pencil takes its turn with scribbles and Save."""
import sys
import time

sys.dont_write_bytecode = True
from lib.page import expect, open_page

with open_page() as page:
    page.open(4961, 7016, """
        inkBox(pen, 1000, 1000, 3999, 3999, 8);
        pen.fillStyle = "#5aa0e0";
        pen.fillRect(2496, 1008, 8, 2984);
        pen.fillRect(1008, 2496, 2984, 8);
    """)

    with page.hurried():
        page.turn_switch()
        page.fill(1500, 1500, "#ff0000")
        page.save("Just the color layer")

    expect("the layer", page.run("""({
      size: [saved.width, saved.height],
      outside: saved.at(300, 300),
      wrong: countPixels(saved, (pixel, x, y) => Math.min(x, y) >= 1020 && Math.max(x, y) <= 3980 && pixel !== RED),
    })"""), {"size": [4961, 7016], "outside": 0, "wrong": 0})

    for rooms in [5, 2]:
        start = time.monotonic()
        page.turn_switch()
        print(f"A turn took effect in {time.monotonic() - start:.1f} s", flush=True)
        expect("the rooms", page.status(), f"1 of {rooms} rooms colored")
