#!/usr/bin/env python3
"""Steps that are taken while the rooms are being found all count, in the order that they were taken."""
import random
import sys

sys.dont_write_bytecode = True
from lib.page import expect, open_page

SAVES = ["The whole picture", "Just the color layer"]
STEPS = ["fill", "fill", "undo", "undo", "redo", "Wipe all", *SAVES]

HELPERS = """
  // The thumbnails of sketches get addresses too.
  let downloads = [];
  const makeAddress = URL.createObjectURL;
  URL.createObjectURL = (file) => {
    if (file.type === "application/octet-stream") downloads.push(file);
    return makeAddress(file);
  };

  const redBoxes = (pixels) => [0, 1, 2].filter((box) => pixels.at(200 + 300 * box, 200) === RED);
  const pressUndo = (shiftKey) => find("#paper").dispatchEvent(
    new KeyboardEvent("keydown", { key: "z", code: "KeyZ", ctrlKey: true, shiftKey, bubbles: true }));
"""


def with_pauses(steps):
    """The stick and the red boxes at the end, and the red boxes of each saved picture."""
    states, at, saved = [(36, []), (36, [0]), (40, [0])], 2, []
    for step, box in steps:
        stick, boxes = states[at]
        if step == "fill" or (step == "Wipe all" and boxes):
            states[at + 1:] = [(stick, sorted({*boxes, box}) if step == "fill" else [])]
            at += 1
        elif step in ["undo", "redo"]:
            at = max(at - 1, 0) if step == "undo" else min(at + 1, len(states) - 1)
        elif step in SAVES:
            saved.append(boxes)
    return states[at], saved


with open_page() as page:
    page.run(HELPERS)
    wrong = []
    for seed in range(10):
        rng = random.Random(seed)
        steps = [(step, rng.randrange(3)) for step in ["fill", *rng.choices(STEPS, k=5)]]
        wanted = with_pauses(steps)

        page.open(1200, 900, "inkBoxes(pen, 3)")
        page.fill(200, 200, "#ff0000")
        page.run("downloads = []; fallBehind()")
        page.set_stick(40)
        for place, (step, box) in enumerate(steps):
            if step == "fill":
                # A second tap on the same spot would be no step to undo.
                page.tap(200 + 300 * box, 140 + 10 * place)
            elif step in ["undo", "redo"]:
                page.run(f"pressUndo({int(step == 'redo')})")
            else:
                for label in ["Save", step] if step in SAVES else [step]:
                    page.click(label)

        # Half the time, another sketch is picked before the page has caught up.
        if seed % 2:
            page.pick("Harbor")
        page.run("catchUp(); settle()")
        if seed % 2:
            page.run("settle('Harbor')")
            expect("the harbor", page.status()[:2], "0 ")
            page.pick(page.run("pictureCount"))

        page.run(f"until(() => downloads.length >= {len(wanted[1])}, 5).catch(() => {{}}).then(() => settle())")
        stick = int(page.run("find('input[type=range]').value"))
        boxes = page.run("redBoxes(pixelsOf(find('#flats'), picture))")
        saved = page.run("Promise.all(downloads.map(async (file) => redBoxes(pixelsOf(await createImageBitmap(file)))))")
        if ((stick, boxes), saved) != wanted:
            wrong.append(seed)
            print(steps, "gave", ((stick, boxes), saved), "and not", wanted)

    expect("the runs that came out wrong", wrong, [])

    # After a reload, the switch and Save can be pressed before the picture has even been read.
    page.send("Page.addScriptToEvaluateOnNewDocument", source="""
      const readPicture = createImageBitmap.bind(window);
      createImageBitmap = (file) => new Promise((resolve) => window.finishReading = () => resolve(readPicture(file)));
    """)
    page.send("Page.navigate", url=page.run("location.href"))
    page.run("until(() => window.finishReading)")
    page.run(HELPERS + "fallBehind()")
    page.turn_switch()
    page.click("Save")
    page.click(SAVES[0])
    page.run("finishReading(); catchUp(); until(() => downloads.length === 1, 20)")
    expect("whether pencil is ignored", page.run("[...document.querySelectorAll('[role=switch]')].at(-1).checked"), True)
