import math { pi }
import ./shapes { Shape, backdrop, circle, line, oval, patch, solid }

const red = 0xe5484d
const cream = 0xfff1d6
const yellow = 0xffd23f

pub fn moon() -> List<Shape> { space() + planets() + rocket() + pilot() }

fn space() -> List<Shape> {
  [
    backdrop(0x555ba8),
    star(100, 470, 40),
    star(410, 100, 44),
    star(850, 480, 34),
    star(1100, 560, 46),
    star(320, 420, 28),
    patch(0xd5d3e6, "M-20 790 C300 670 900 670 1220 790 V920 H-20Z", gap: 28),
    patch(0xa9a6c6, oval(210, 820, 80, 26), gap: 20),
    patch(0xa9a6c6, oval(990, 822, 96, 30), gap: 20),
  ]
}

fn star(x: Int, y: Int, radius: Int) -> Shape {
  corners = List.filled_by(10, i => {
    reach = F64(radius) * if i % 2 == 0 { 1.0 } else { 0.55 }
    angle = F64(i) * pi / 5.0 + F64(x)
    "{(F64(x) + reach * angle.sin()).to_fixed(0)} {(F64(y) - reach * angle.cos()).to_fixed(0)}"
  })

  patch(yellow, "M{corners.join(" ")}Z", gap: 12)
}

fn planets() -> List<Shape> {
  [
    patch(0x6cc1f0, circle(180, 190, 120), gap: 26),
    patch(
      0x6fcf7a,
      "M92 110 C130 120 170 110 180 140 C190 176 130 170 136 206 C140 240 100 250 66 226 A120 120 0 0 1 92 110Z",
    ),
    patch(
      0x6fcf7a,
      "M298 168 C260 160 226 190 232 216 C200 236 200 280 226 301 A120 120 0 0 0 298 168Z",
    ),
    patch(0xff9ec4, circle(970, 220, 110), gap: 26),
    patch(
      cream,
      "M862 236 C760 300 800 350 990 290 C1180 226 1200 140 1066 166 L1078 196 C1130 190 1100 218 980 256 C870 290 846 284 870 264Z",
    ),
  ]
}

fn rocket() -> List<Shape> {
  [
    patch(0xff8a5c, "M536 630 C500 710 560 790 600 846 C640 790 700 710 664 630Z", gap: 20),
    patch(yellow, "M570 630 C552 690 580 730 600 764 C620 730 648 690 630 630Z"),
    patch(red, "M500 440 C420 490 400 590 416 660 L530 580Z", gap: 18),
    patch(red, "M700 440 C780 490 800 590 784 660 L670 580Z", gap: 18),
    patch(0xa9b0bc, "M534 590 H666 L678 640 H522Z"),
    patch(cream, "M600 56 C750 190 750 440 690 600 H510 C450 440 450 190 600 56Z", gap: 26),
    patch(red, "M600 56 C642 94 672 140 693 192 Q600 222 507 192 C528 140 558 94 600 56Z", gap: 20),
    patch(
      0x3cc4c0,
      "M483 506 Q600 534 717 506 Q712 532 705 554 Q600 582 495 554 Q488 532 483 506Z",
    ),
  ]
}

fn pilot() -> List<Shape> {
  [
    patch(0xa9b0bc, circle(600, 350, 104)),
    patch(0x9bd8f2, circle(600, 350, 82)),
    patch(
      0xe8a95b,
      "M556 419 C540 350 560 312 600 312 C640 312 660 350 644 419 A82 82 0 0 1 556 419Z",
      gap: 0,
    ),
    patch(0x9a6238, "M572 318 C540 312 524 350 530 378 C552 392 566 356 572 318Z", gap: 0),
    patch(0x9a6238, "M628 318 C660 312 676 350 670 378 C648 392 634 356 628 318Z", gap: 0),
    solid(oval(584, 354, 4, 6)),
    solid(oval(616, 354, 4, 6)),
    solid(oval(600, 380, 10, 7)),
    line("M584 398 q8 8 16 -4 q8 12 16 4"),
  ]
}
