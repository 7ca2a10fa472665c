#!/usr/bin/env python3
"""However taps, drops and picks are hurried, the page ends on the last sketch, and keeps every tap."""
import random
import sys

sys.dont_write_bytecode = True
from lib.page import expect, open_page

BOXES = "inkBoxes(pen, 3)"
STEPS = ["fill", "fill", "drop", "drop", "drop a bad file", "pick", "pick", "pick", "read"]

HELPERS = """
  // As on a slow machine, no picture is read until `finishReading`, and then in either order.
  const readPicture = createImageBitmap.bind(window);
  let unread = null;
  createImageBitmap = (file) =>
    unread ? new Promise((resolve) => unread.push(() => resolve(readPicture(file)))) : readPicture(file);

  async function finishReading(isBackward, isLast) {
    const held = isBackward ? unread.reverse() : unread;
    unread = isLast ? null : [];
    for (const read of held) {
      read();
      await new Promise((resolve) => setTimeout(resolve, 400));
    }
  }
"""


def check(page, seeds):
    page.run(HELPERS)
    wrong = []
    for seed in seeds:
        rng = random.Random(seed)
        red_boxes = {}
        for _ in range(2):
            page.open(1200, 900, BOXES)
            red_boxes[page.title()] = set()

        listed, last = list(red_boxes), page.title()
        steps = ["fill", *rng.choices(STEPS, k=5)]
        page.run("unread = []; fallBehind()")
        page.set_stick(40)
        for step in steps:
            if step == "fill":
                box = rng.randrange(3)
                red_boxes[page.title()].add(box)
                page.fill(200 + 300 * box, 200, "#ff0000")
            elif step == "drop":
                last = str(page.run(f"drawPicture(1200, 900, (pen) => {{ {BOXES} }}).then(dropPicture).then(() => pictureCount)"))
                red_boxes[last] = set()
            elif step == "drop a bad file":
                page.run("pictureFile = new File(['sticks'], 'notes.png', { type: 'image/png' }); dropPicture()")
            elif step == "pick":
                last = rng.choice(listed)
                page.pick(last)
            else:
                page.run(f"finishReading({rng.randrange(2)})")

        page.run(f"finishReading({rng.randrange(2)}, true).then(catchUp).then(finish)")
        ended_on, found = page.title(), {}
        for sketch in red_boxes:
            page.pick(sketch)
            colors = page.colors((200, 200), (500, 200), (800, 200))
            found[sketch] = {box for box, color in enumerate(colors) if color == "red"}

        if (ended_on, found) != (last, red_boxes):
            wrong.append(seed)
            print(steps, "gave", (ended_on, found), "and not", (last, red_boxes))

    expect("the runs that came out wrong", wrong, [])


if __name__ == "__main__":
    with open_page() as page:
        check(page, range(4))
