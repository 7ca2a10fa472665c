#!/usr/bin/env python3
"""A tap on the paper between fine strokes colors its room, and one on a line says so just once."""
import sys

sys.dont_write_bytecode = True
from lib.page import expect, open_page

with open_page() as page:
    def count_messages():
        return page.run("""document.body.innerText.split("That's on a line").length - 1""")

    page.open(4961, 7016, """
        inkBox(pen, 1000, 1000, 4000, 4000, 8);
        for (let y = 2000; y <= 2996; y += 6) pen.fillRect(1000, y, 1200, 3);
    """)
    page.fill(1500, 2484, "#ff0000")
    found = [page.colors((3000, 3500), (300, 300)), count_messages()]

    page.run("before = pixelsOf(find('#flats')); null")
    for _ in range(3):
        page.fill(3995, 3000, "#00ff00")

    found += [page.run("countDifferences(pixelsOf(find('#flats')), before)"), count_messages()]
    expect("the colors and messages, and then the changes and messages", found, [["red", "blank"], 0, 0, 1])
