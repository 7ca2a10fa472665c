#!/usr/bin/env python3
"""A picture on the clipboard opens when it's pasted, and text leaves the work in hand alone."""
import sys

sys.dont_write_bytecode = True
from lib.page import expect, open_page

with open_page() as page:
    page.send("Browser.grantPermissions", permissions=["clipboardReadWrite", "clipboardSanitizedWrite"])
    page.send("Emulation.setFocusEmulationEnabled", enabled=True)

    def paste():
        for kind, commands in [("rawKeyDown", ["paste"]), ("keyUp", [])]:
            page.send("Input.dispatchKeyEvent", type=kind, key="v", modifiers=2, commands=commands)

    def copy_boxes(count):
        page.run(f"drawPicture(1200, 900, (pen) => inkBoxes(pen, {count}))")
        page.run("navigator.clipboard.write([new ClipboardItem({ 'image/png': pictureFile })])")

    def wait_for(status):
        page.run(f"until(() => find('.progress h2').textContent === '{status}').then(() => settle())")

    # Nothing has the focus yet.
    copy_boxes(1)
    paste()
    wait_for("0 of 2 rooms colored")
    page.fill(200, 200, "#ff0000")
    page.save("Just the color layer")
    expect("the paper that's colored wrongly", page.count_paper(
        "pixel !== (Math.min(x, y) > 100 && Math.max(x, y) < 300 ? RED : CLEAR)"), 0)

    page.run("find('#paper').focus(); navigator.clipboard.writeText('Buy more sticks')")
    paste()
    page.run("settle()")
    expect("the status after pasting text", page.status(), "1 of 2 rooms colored")

    copy_boxes(3)
    paste()
    wait_for("0 of 4 rooms colored")
