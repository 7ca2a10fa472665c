import ./samples { fence_through }

const life_size = Point { x: 1.0, y: 1.0 }

test "a fence's pixels keep within half a pixel of its stroke, on the page or off it" (
  corners: List<(i8, i8)>,
) {
  fence = fence_through(corners.map(((x, y)) => (F64(x) + 0.5, F64(y) + 0.5)))
  for (x, y) in fence.pixels(life_size) {
    expect fence.screen_distance(Point { x: F64(x) + 0.5, y: F64(y) + 0.5 }, 1.0) <= parts / 2
  }
}

test "a fence is drawn at the picture's own size" {
  pixels = fence_through([(1.0, 1.0), (2.0, 1.5)]).pixels(Point { x: 4.0, y: 2.0 })
  expect pixels == [(4, 2), (5, 2), (6, 3), (7, 3), (8, 3)]
}

fn level(y: F64) -> Fence { fence_through([(100.0, y), (200.0, y)]) }

test "a tap reaches 8 screen pixels at any zoom, from the side of a fence or its end" {
  for magnification in [0.25, 1.0, 6.4] {
    for (pixels, wanted) in [(8.0, some(0)), (8.1, none)] {
      away = pixels / magnification
      expect tapped([level(50.0)], Point { x: 150.0, y: 50.0 - away }, magnification) == wanted
      expect tapped([level(50.0)], Point { x: 200.0 + away, y: 50.0 }, magnification) == wanted
    }
  }
}

test "a tap means the nearest fence, or the newest if they tie" {
  fences = [level(50.0), level(56.0), level(44.0), fence_through([])]
  chosen = [49.0, 53.0, 47.0, 70.0].map(y => tapped(fences, Point { x: 150.0, y }, 0.77))
  expect chosen == [some(0), some(1), some(2), none]
  expect tapped([], Point { x: 0.0, y: 0.0 }, 1.0) is none
}

test "fences that lie along one slanting line tie" (place: u8) {
  fences = [
    fence_through([(0.0, 0.0), (900.0, 300.0)]),
    fence_through([(0.3, 0.1), (333.0, 111.0)]),
  ]
  expect tapped(fences, Point { x: F64(place) + 3.0, y: F64(place) / 3.0 + 1.0 }, 0.77) == 1
}
