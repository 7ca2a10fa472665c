import ./scan { Scan }

fn row_of(greys: [u8]) -> List<Bool> {
  Scan(greys.flat_map(grey => [grey, grey, grey, 255]), greys.size, 1).rows()[0]
}

expect row_of([255, 0, 170, 200, 255]) == [false, true, true, false, false]
expect row_of([170, 150, 90, 165]) == [false, false, true, false]
expect row_of([0, 0]) == [true, true]
