#!/usr/bin/env python3
"""Each pixel of paper has the color of its own side of the line, on the screen and when it's saved."""
import sys

sys.dont_write_bytecode = True
from lib.page import expect, open_page

# The size of each page, what's drawn on it, and how many rooms that makes.
PAGES = [
    (500, 700, "inkShapes", 25),
    (1700, 2200, "inkStars", 7),
    (2480, 3508, "inkShapes", 25),
    (8500, 1500, "inkStars", 7),
]

with open_page() as page:
    found, wanted = {}, {}
    for width, height, drawing, rooms in PAGES:
        page.open(width, height, f"{drawing}(pen, {height})")
        page.set_stick(2)
        page.click("Let the pack finish")

        def judge(what, pixels, regions="regions"):
            found[width, what] = page.run(f"judge({pixels}, {regions})")
            wanted[width, what] = {"colors": rooms, "flecks": 0}

        page.save("Just the color layer")
        page.run("regions = findRegions(); null")
        judge("layer", "saved")
        page.save("The whole picture")
        # This one has the lines in it, and they have a faint fringe if they've been shrunk.
        judge("whole", "saved", "findRegions('high')")
        judge("screen", "pixelsOf(find('#flats'))")
        for _ in range(3):
            page.click("Zoom in")
        judge("zoomed", "pixelsOf(find('#flats'))")

        # Else its pixels would be seen to stick out past the lines.
        found[width, "is as fine as the lines"] = page.run("find('#flats').width >= find('#lines').width")
        wanted[width, "is as fine as the lines"] = True

    expect("the checks that failed", {key: it for key, it in found.items() if it != wanted[key]}, {})
