import ./shapes { Shape, backdrop, circle, cloud, line, oval, patch, puff, solid }

const fur = 0xe8a95b
const cream = 0xfff1d6
const wood = 0x9a6238

pub fn garden() -> List<Shape> {
  scenery() + tree() + kennel() + toys() + dog_body() + dog_head()
}

fn scenery() -> List<Shape> {
  [
    backdrop(0x9bd8f2),
    patch(0xffd23f, circle(1040, 150, 66), gap: 26),
    line("M1040 64 v-20 M1102 88 l14 -14 M1126 150 h20 M1102 212 l14 14 M978 88 l-14 -14"),
    line("M954 150 h-20 M978 212 l-14 14 M1040 236 v20"),
    cloud(560, 170),
    line("M470 290 q18 -20 34 2 q18 -20 36 -4 M570 330 q13 -15 25 1 q13 -15 27 -3"),
    patch(0x5fb58a, "M380 640 C560 450 800 400 1220 470 V720 H380Z", gap: 28),
    patch(0x86c98a, "M-20 520 C180 450 400 490 500 560 V700 H-20Z", gap: 28),
    patch(0xb4dd6b, "M-20 650 C300 680 800 630 1220 650 V920 H-20Z", gap: 28),
    line("M90 810 l-8 -22 M102 810 l2 -28 M114 810 l12 -20 M720 850 l-8 -20 M732 850 l8 -24"),
    line("M1130 790 l-8 -22 M1142 790 l2 -28 M1154 790 l10 -18"),
  ]
}

fn tree() -> List<Shape> {
  leaves = [
    (84, 296), (88, 176), (166, 90), (280, 84), (372, 160), (384, 280), (300, 362), (160, 366),
  ]
  [
    patch(
      wood,
      "M182 340 C192 480 186 620 140 712 Q215 738 290 710 C250 620 248 480 262 340Z",
      gap: 20,
    ),
    line("M216 640 q-10 18 0 34 q12 -14 0 -34"),
    patch(0x3f9e5a, puff(leaves), gap: 26),
    line("M200 125 q16 16 36 4"),
    apple(150, 205),
    apple(300, 185),
    apple(240, 290),
  ]
}

fn apple(x: Int, y: Int) -> Shape {
  patch(
    0xe5484d,
    "M{x} {y - 20} c26 -18 44 22 18 44 q-18 10 -36 0 c-26 -22 -8 -62 18 -44 q0 -12 8 -18",
  )
}

fn kennel() -> List<Shape> {
  [
    patch(0xf7c873, "M742 500 L900 360 L1058 500 L1052 742 Q900 752 748 742Z", gap: 26),
    line("M748 580 h36 M1018 560 h36 M1026 670 h26 M750 680 h26"),
    patch(0x5a3a35, "M826 746 V650 C826 545 974 545 974 650 V746Z", gap: 22),
    patch(0xe5484d, "M900 312 L1112 500 L1074 544 L900 388 L726 544 L688 500Z", gap: 20),
    patch(
      cream,
      "M866 482 h68 c6 -30 46 -14 28 14 c18 28 -22 44 -28 14 h-68 c-6 30 -46 14 -28 -14 c-18 -28 22 -44 28 -14Z",
    ),
  ]
}

fn toys() -> List<Shape> {
  [
    patch(0x4a7fe0, "M868 818 L850 868 Q935 896 1020 868 L1002 818Z", gap: 18),
    patch(0xc9ecff, oval(935, 816, 68, 18), gap: 0),
    patch(0xff8a5c, circle(218, 812, 42)),
    patch(
      cream,
      "M177 803 Q208 812 222 854 Q236 851 245 844 Q232 792 190 781 Q180 790 177 803Z",
      gap: 0,
    ),
  ]
}

fn dog_body() -> List<Shape> {
  [
    patch(fur, "M570 756 C630 755 660 725 650 678 C700 715 690 800 570 800Z"),
    patch(fur, "M405 720 C335 705 325 786 352 810 C318 814 322 842 356 842 H430Z"),
    patch(fur, "M535 720 C605 705 615 786 588 810 C622 814 618 842 584 842 H510Z"),
    patch(
      fur,
      "M412 600 C385 670 392 750 408 820 C384 854 470 866 470 828 C470 866 556 854 532 820 C548 750 555 670 528 600Z",
      gap: 18,
    ),
    line("M470 828 V752"),
    patch(cream, "M432 640 C425 700 450 740 470 752 C490 740 515 700 508 640Z"),
    patch(0xe5484d, "M404 600 H536 L541 640 Q470 690 399 640Z", gap: 0),
    patch(0xffd23f, circle(470, 678, 16), gap: 0),
  ]
}

fn dog_head() -> List<Shape> {
  [
    patch(
      fur,
      "M470 420 C535 420 568 465 568 522 C568 588 525 606 470 606 C415 606 372 588 372 522 C372 465 405 420 470 420Z",
      gap: 18,
    ),
    patch(
      wood,
      "M420 430 C362 408 312 478 318 534 C322 570 364 566 380 530 C392 500 400 462 420 430Z",
    ),
    patch(
      wood,
      "M520 430 C578 408 628 478 622 534 C618 570 576 566 560 530 C548 500 540 462 520 430Z",
    ),
    patch(
      0xc98a4b,
      "M318 596 L622 578 l26 -26 l16 14 l-12 12 h18 q12 13 0 26 L320 624 q-14 -14 -2 -28Z",
    ),
    patch(
      cream,
      "M470 520 C515 520 536 556 526 582 C516 608 482 604 470 586 C458 604 424 608 414 582 C404 556 425 520 470 520Z",
    ),
    solid("M450 538 Q470 528 490 538 Q488 558 470 562 Q452 558 450 538Z"),
    line("M470 562 V586"),
    solid(oval(434, 494, 7, 10)),
    solid(oval(506, 494, 7, 10)),
  ]
}
