#!/usr/bin/env python3
"""A strip that's too long for a canvas is saved smaller, under its own name."""
import sys

sys.dont_write_bytecode = True
from lib.page import expect, open_page

with open_page() as page:
    page.run("drawPicture(800, 16000, (pen) => inkBox(pen, 100, 100, 700, 700, 4))")
    page.run("pictureFile = new File([pictureFile], 'strip.png', { type: 'image/png' }); dropPicture('strip')")
    page.fill(400, 400, "#ff0000")

    # A file is saved by a click on a link that has its name.
    page.run("HTMLAnchorElement.prototype.click = function () { savedName = this.download }; null")
    for item, name, paper in [
        ("Just the color layer", "strip flats.png", "blank"),
        ("The whole picture", "strip colored.png", "white"),
    ]:
        page.save(item)
        expect(item, page.run("[savedName, saved.width, saved.height]"), [name, 409, 8192])
        expect(f"the colors of {name}", page.colors((204, 204), (204, 4000), pixels="saved"), ["red", paper])
