#!/usr/bin/env python3
"""With the switch on, a good JPEG of ink over blue pencil colors as its PNG does."""
import sys

sys.dont_write_bytecode = True
from lib.page import expect, open_page

with open_page() as page:
    found = {}

    def check(what, drawing, quality, inside):
        page.open(1000, 1000, drawing, jpeg_quality=quality)
        page.turn_switch()
        page.fill(500, 500, "#ff0000")
        found[what, quality] = [page.status(), *page.colors(inside, (100, 100))]

    check("eight rings", """
        for (let i = 0; i < 8; i++) strokeRing(pen, 380 + 35 * i, 500, 200, 6, "#4a90d9");
        inkBox(pen, 200, 200, 800, 800, 4);
    """, 0.9, (250, 250))

    for ink, thickness in [("black", 1), ("#606060", 2), ("#1a2a6c", 2)]:
        for quality in [0, 0.9]:
            check(ink, f"""
                strokeRing(pen, 500, 500, 300, 9, "#4a90d9");
                strokeRing(pen, 500, 500, 300, {thickness}, "{ink}");
            """, quality, (300, 500))

    # Roughs of all four blues, from 3 to 30 wide, inside an outline that's inked on the pencil.
    for seed in range(1, 9):
        check(f"rough {seed}", f"""
            const random = randomNumbers({seed} * 7919);
            for (let i = 0; i < 24; i++) {{
              const [x, y, radius] = [300 + 400 * random(), 300 + 400 * random(), 80 + 200 * random()];
              strokeRing(pen, x, y, radius, 3 + 27 * random() ** 3, ["#a4dded", "#7fb8e6", "#5aa0e0"][i % 6] ?? "#4a90d9");
            }}
            strokeRing(pen, 500, 500, 400, 4 + 12 * random(), "#4a90d9");
            strokeRing(pen, 500, 500, 400, 2 + 2 * random(), ["black", "#606060", "#1a2a6c", "#707070"][{seed} % 4]);
        """, [0.9, 0.95][seed % 3 == 0], (250, 250))

    wanted = ["1 of 2 rooms colored", "red", "blank"]
    expect("the pictures that came out wrong", {key: it for key, it in found.items() if it != wanted}, {})
