#!/usr/bin/env python3
"""Each color keeps its side of a shared room, at any stick and however narrow the room is."""
import sys

sys.dont_write_bytecode = True
from lib.page import expect, open_page

with open_page() as page:
    found, wanted = {}, {}

    def share(red, green):
        page.scribble("Fill", "#ff0000", *red)
        page.scribble("Share", "#00ff00", *green)

    def check(what, colors):
        page.save("Just the color layer")
        found[what] = [page.colors(*colors), page.colors(*colors, pixels="saved")]
        wanted[what] = [list(colors.values())] * 2

    for red, green in [([(300, 500)], [(785, 500)]), ([(300, 300), (300, 700)], [(775, 300), (775, 700)])]:
        page.open(1000, 1000, "inkBox(pen, 200, 200, 800, 800, 4)")
        share(red, green)
        page.save("Just the color layer")
        page.run("first = saved; null")
        for stick in [38, 44, 76, 20, 36]:
            page.set_stick(stick)
            check(f"{green} at {stick}", {(400, 500): "red", (700, 500): "green", (100, 100): "blank"})

        expect("what's changed back at 36", page.run("countDifferences(saved, first)"), 0)

    for red, green in [((250, 515), (750, 518)), ((250, 518), (750, 515))]:
        page.open(1000, 1000, "inkBox(pen, 196, 496, 804, 534, 4)")
        share([red], [green])
        check(f"{green} in a ribbon", {(450, 515): "red", (550, 515): "green", (790, 515): "green", (100, 100): "blank"})

    expect("the checks that failed", {key: it for key, it in found.items() if it != wanted[key]}, {})
