#!/usr/bin/env python3
"""The sketch that was asked for last is the one that opens, with every step carried out and kept."""
import sys

sys.dont_write_bytecode = True
from lib.page import expect, open_page

with open_page() as page:
    page.open(4961, 7016, """
        for (const degrees of [45, -45]) inkHatching(pen, degrees, 14 / Math.SQRT2, 3);
        pen.fillStyle = "white";
        pen.fillRect(1000, 1000, 3001, 3001);
    """)
    page.run("large = picture; drawPicture(120, 90, () => {}).then(() => { picture = large })")
    page.run("fallBehind()")
    page.turn_switch()
    page.scribble("Fill", "#ff0000", (1500, 1500))
    page.fence((900, 2000), (4100, 2000))
    page.scribble("Fill", "#00ff00", (1500, 3500))
    page.run("dropPicture()")
    page.click("Sketches")
    page.run("until(() => find('[aria-label=\"Remove 2\"]'))")
    page.click("1")
    page.run("new Promise((resolve) => setTimeout(resolve, 4000))")
    page.run("catchUp()")

    for when in ["at first", "after a reload"]:
        page.run("finish()")
        expect(f"the sketch {when}", page.title(), "1")
        expect(f"the switch {when}", page.run("[...document.querySelectorAll('[role=switch]')].at(-1).checked"), True)
        expect(f"the colors {when}", page.colors((1500, 1500), (1500, 3500)), ["red", "green"])
        page.send("Page.navigate", url=page.run("location.href"))
        page.run("picture = { width: 4961, height: 7016 }")
