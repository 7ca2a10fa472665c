import ./shapes { Shape, backdrop, circle, cloud, line, oval, patch, solid }

const red = 0xe5484d
const cream = 0xfff1d6
const yellow = 0xffd23f

pub fn harbor() -> List<Shape> { evening() + lighthouse() + boat() + waves() + whale() }

fn evening() -> List<Shape> {
  [
    backdrop(0xffc9a8),
    patch(0xff8a5c, circle(590, 500, 130), gap: 26),
    cloud(900, 160),
    line("M520 270 q18 -20 34 2 q18 -20 36 -4"),
    patch(0x7fd6d2, "M-20 530 Q600 522 1220 530 V920 H-20Z", gap: 28),
  ]
}

fn lighthouse() -> List<Shape> {
  [
    patch(0xfff0a8, "M280 160 L720 56 Q750 130 720 204 L280 190Z", gap: 26),
    patch(0x86c98a, "M-20 520 C80 480 330 490 400 570 C430 600 440 640 440 700 H-20Z", gap: 24),
    patch(cream, "M170 240 H290 L326 548 Q230 570 134 548Z", gap: 20),
    patch(red, "M164 292 Q230 308 296 292 L304 356 Q230 374 156 356Z"),
    patch(red, "M150 414 Q230 434 310 414 L318 472 Q230 492 142 472Z"),
    patch(0x454a8c, "M208 558 V530 C208 502 252 502 252 530 V558Z", gap: 0),
    patch(yellow, "M180 140 H280 V214 H180Z"),
    line("M230 140 V214"),
    patch(0x454a8c, "M146 212 H314 L300 246 H160Z"),
    patch(red, "M160 142 Q170 84 230 70 Q290 84 300 142Z"),
    solid(circle(230, 62, 9)),
  ]
}

fn boat() -> List<Shape> {
  [
    patch(cream, "M930 250 Q1080 400 1100 560 H930Z", gap: 24),
    patch(yellow, "M930 290 Q850 430 770 560 H930Z", gap: 24),
    patch(red, circle(990, 480, 30)),
    patch(red, "M930 206 L1004 226 L930 250Z", gap: 0),
    line("M930 204 V590"),
    patch(
      0x9a6238,
      "M740 578 Q930 604 1130 572 Q1100 670 1040 710 H820 Q770 660 740 578Z",
      gap: 20,
    ),
    patch(cream, circle(860, 626, 13), gap: 0),
    patch(cream, circle(1010, 624, 13), gap: 0),
  ]
}

fn waves() -> List<Shape> { [patch(0x3cc4c0, swell(-50, 660), gap: 28)] }

fn whale() -> List<Shape> {
  [
    patch(
      0x6b74c9,
      "M400 860 C380 720 500 690 570 700 C660 712 680 790 730 790 C760 790 764 770 764 756 C730 752 716 730 716 706 C750 704 772 718 780 732 C792 716 816 708 846 716 C840 742 824 756 798 760 C800 810 780 850 740 880Z",
      gap: 20,
    ),
    solid(oval(490, 760, 7, 9)),
    line("M410 782 Q440 796 466 788"),
    patch(
      0xf3f8ff,
      "M540 698 C530 650 500 640 480 650 C476 600 530 596 544 636 C560 590 616 606 606 652 C580 640 556 656 552 698Z",
    ),
    patch(0x3f6fd0, swell(-110, 816), gap: 28),
  ]
}

// Water from this height to the bottom of the page, with a row of crests.
fn swell(left: Int, top: Int) -> Text { "M{left} {top}{" q70 52 140 0".repeat(10)} V920 H{left}Z" }
