#!/usr/bin/env python3
"""Hairlines that are inked over a rough in blue pencil are colored as if the rough weren't there."""
import sys

sys.dont_write_bytecode = True
from lib.page import expect, open_page

with open_page() as page:
    for width, height in [(600, 800), (2480, 3508)]:
        page.open(width, height, "sketchRough(pen, 3); inkShapes(pen, 5)")
        page.turn_switch()
        expect("the rooms", page.status(), "0 of 25 rooms colored")
        page.click("Let the pack finish")
        page.save("Just the color layer")

        # The paint bucket gets the ink alone.
        page.run(f"drawPicture({width}, {height}, pen => inkShapes(pen, 5))")
        expect("the layer", page.run("judge(saved, findRegions())"), {"colors": 25, "flecks": 0})
