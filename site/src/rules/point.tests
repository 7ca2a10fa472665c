fn at(x: F64, y: F64) -> Point { Point { x, y } }

expect spots_along([], 10, 10) == []
expect spots_along([at(3.9, 2.1)], 10, 10) == [23]
expect spots_along([at(0.5, 1.5), at(3.5, 1.5), at(3.5, 3.5)], 10, 10) == [10, 11, 12, 13, 23, 33]

test "the part of a stroke that's off the page doesn't wrap round to another row" {
  expect spots_along([at(8.5, 1.5), at(14.5, 1.5)], 10, 10) == [18, 19]
  expect spots_along([at(-0.5, 1.5), at(-0.5, -3.0)], 10, 10) == []
}

expect path_through([]) == ""
expect path_through([at(1.0, 2.0), at(3.0, 4.25)]).starts_with("M1.0 2.0 h.01 L1.0 2.0 3.0 4.")
