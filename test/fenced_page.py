#!/usr/bin/env python3
"""On an A4 page at 600 dpi, a fence takes its turn with scribbles and Save."""
import sys
import time

sys.dont_write_bytecode = True
from lib.page import expect, open_page

with open_page() as page:
    page.open(4961, 7016, """
        inkBox(pen, 1000, 1000, 3999, 3999, 8);
        pen.fillStyle = "white";
        pen.fillRect(2000, 1000, 1000, 8);
    """)

    with page.hurried():
        page.fence((1960, 1004), (3040, 1004))
        page.fill(2500, 2500, "#ff0000")
        page.fill(300, 300, "#0000ff")
        page.save("Just the color layer")

    expect("the layer", page.run("""({
      size: [saved.width, saved.height],
      clear: countPixels(saved, (pixel) => pixel !== RED && pixel !== BLUE),
      wrong: countPixels(saved, (pixel, x, y) =>
        x >= 2000 && x <= 3000 && ((y <= 994 && pixel !== BLUE) || (y >= 1014 && y <= 3990 && pixel !== RED))),
    })"""), {"size": [4961, 7016], "clear": 0, "wrong": 0})

    start = time.monotonic()
    page.fence((900, 3000), (4100, 3400))
    print(f"A fence took effect in {time.monotonic() - start:.1f} s", flush=True)
    expect("the rooms", page.status(), "2 of 3 rooms colored")
