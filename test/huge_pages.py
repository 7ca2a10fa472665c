#!/usr/bin/env python3
"""A picture that has to be shrunk keeps every line, on the screen and when it's saved."""
import sys

sys.dont_write_bytecode = True
from lib.page import expect, open_page

with open_page() as page:
    found = {}
    for width in [9000, 14031, 20000, 30000]:
        page.open(width, 600, f"for (let i = 0; i < 80; i++) pen.fillRect(50 + i * {width // 81 | 1}, 0, 1, 600)")
        page.save("The whole picture")
        for where, pixels in [("saved", "saved"), ("screen", "pixelsOf(find('#lines'))")]:
            found[width, where] = page.run(f"""{{
              const lines = {pixels};
              countPixels(lines, (pixel, x, y) => y === 9 && x > 0 && pixel !== WHITE && lines.at(x - 1, y) === WHITE)
            }}""")

    expect("the lines that show", found, {key: 80 for key in found})
