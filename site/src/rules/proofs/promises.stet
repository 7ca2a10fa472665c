part of promises

spec fn is_fit_for_dab(tracing: Tracing, plan: Plan, spot: Int) -> Bool {
  plan.is_spare.get(spot) == false or is_in_patch(tracing.patches, spot)
}

proof fn open_paper_shows_a_wide_spot(tracing: Tracing, x: Int, y: Int) {
  require is_open_paper(tracing, x, y)
  claim leads_to(tracing.scan, tracing.sketch, x, y, tracing.spot_at(x, y))
}

proof fn shows_everywhere(tracing: Tracing, wide: Int) {
  spec scan = tracing.scan

  require is_wide(tracing.sketch, wide)

  claim every y in 0..scan.height {
    every x in 0..scan.width {
      is_wide(tracing.sketch, tracing.spot_at(x, y))
        or is_in_patch(tracing.patches, tracing.spot_at(x, y))
    }
  }

  sides.has_its_middle(tracing.sketch, scan.width, scan.height, wide)
  prove tracing.spot_at(
    middle_x(tracing.sketch, scan.width, wide),
    middle_y(tracing.sketch, scan.height, wide),
  ) == wide
}

proof fn patches_are_spare(tracing: Tracing, plan: Plan) {
  require is_opened(tracing, plan)
  claim every spot, is_spare in plan.is_spare {
    is_spare or (tracing.is_open(spot) and not is_in_patch(tracing.patches, spot))
  }

  prove every wide in 0..plan.sketch.size() {
    if is_wide(plan.sketch, wide) { tracing.is_open(wide) }
  }
}

// An outline can't cut a row of clear pixels.
proof fn stays_in_row(
  scan: Scan,
  sketch: Sketch,
  dust: Int,
  inside: [List<Bool>],
  y: Int,
  from: Int,
  to: Int,
) {
  require is_outlined(scan, sketch, dust, inside)
    and from <= to
    and scan.has_pixel(from, y)
    and scan.has_pixel(to, y)
  require every x in from..=to { is_clear(scan, sketch, dust, x, y) }
  claim inside[y][from] == inside[y][to]
  decreases to - from

  if from < to { stays_in_row(scan, sketch, dust, inside, y, from, to - 1) }
}

proof fn stays_in_column(
  scan: Scan,
  sketch: Sketch,
  dust: Int,
  inside: [List<Bool>],
  x: Int,
  from: Int,
  to: Int,
) {
  require is_outlined(scan, sketch, dust, inside)
    and from <= to
    and scan.has_pixel(x, from)
    and scan.has_pixel(x, to)
  require every y in from..=to { is_clear(scan, sketch, dust, x, y) }
  claim inside[from][x] == inside[to][x]
  decreases to - from

  if from < to { stays_in_column(scan, sketch, dust, inside, x, from, to - 1) }
}

// Nor can it cut a wide spot.
proof fn stays_in_spot(
  scan: Scan,
  sketch: Sketch,
  dust: Int,
  inside: [List<Bool>],
  x: Int,
  y: Int,
  a: Int,
  b: Int,
) {
  spec spot = spot_under(sketch, scan.width, scan.height, x, y)

  require is_outlined(scan, sketch, dust, inside) and scan.has_pixel(x, y) and scan.has_pixel(a, b)
  require is_wide(sketch, spot) and spot_under(sketch, scan.width, scan.height, a, b) == spot

  claim inside[y][x] == inside[b][a]

  prove under_middle(x, scan.width, sketch.width) == spot % sketch.width
    and under_middle(a, scan.width, sketch.width) == spot % sketch.width
  prove under_middle(y, scan.height, sketch.height) == spot / sketch.width
    and under_middle(b, scan.height, sketch.height) == spot / sketch.width
  prove every column in min(x, a)..=max(x, a) {
    under_middle(column, scan.width, sketch.width) == spot % sketch.width
  } by {
    scaling.keeps_order(min(x, a), column, scan.width, sketch.width)
    scaling.keeps_order(column, max(x, a), scan.width, sketch.width)
  }

  prove every row in min(y, b)..=max(y, b) {
    under_middle(row, scan.height, sketch.height) == spot / sketch.width
  } by {
    scaling.keeps_order(row, max(y, b), scan.height, sketch.height)
  }

  stays_in_row(scan, sketch, dust, inside, y, min(x, a), max(x, a))
  stays_in_column(scan, sketch, dust, inside, a, min(y, b), max(y, b))
}

// Nor a step between two spots of paper, where `b` is to the right of `a` or below it.
proof fn stays_on_step(scan: Scan, sketch: Sketch, inside: [List<Bool>], a: Int, b: Int) {
  spec dust = side_of_spot(scan, sketch.width, sketch.height)
  spec from_x = middle_x(sketch, scan.width, a)
  spec from_y = middle_y(sketch, scan.height, a)
  spec to_x = middle_x(sketch, scan.width, b)
  spec to_y = middle_y(sketch, scan.height, b)

  require walls_off_lines(sketch.ink, scan, sketch.width, sketch.height)
    and is_outlined(scan, sketch, dust, inside)
  require walking.can_step(sketch, any_paper, a, b) and a < b

  claim inside[from_y][from_x] == inside[to_y][to_x]

  spec (x, y) = (b % sketch.width, b / sketch.width)
  has_clearance_on_paper(sketch, a)
  has_clearance_on_paper(sketch, b)
  prove 0 <= x < sketch.width and 0 <= y < sketch.height and 0 <= a / sketch.width < sketch.height
  if a / sketch.width == y {
    prove a % sketch.width == x - 1
    scaling.keeps_order(x - 1, x, sketch.width, scan.width)

    // The walls leave only clear pixels between the two middles, either way.
    stays_in_row(scan, sketch, dust, inside, to_y, from_x, to_x)
  } else {
    prove a % sketch.width == x and a / sketch.width == y - 1
    stays_in_column(scan, sketch, dust, inside, to_x, from_y, to_y)
  }
}

// So an outline on the picture is an enclosure on the grid.
proof fn walk_joins(scan: Scan, sketch: Sketch, from: Int, wide: Int, x: Int, y: Int) {
  spec dust = side_of_spot(scan, sketch.width, sketch.height)

  require scan.width >= sketch.width and scan.height >= sketch.height
  require walls_off_lines(sketch.ink, scan, sketch.width, sketch.height)
  require can_walk(sketch, any_paper, from, wide) and leads_to(scan, sketch, x, y, wide)

  claim is_on_same_side(scan, sketch, from, x, y)

  sides.has_its_middle(sketch, scan.width, scan.height, from)
  sides.has_its_middle(sketch, scan.width, scan.height, wide)
  spec (wide_x, wide_y) = (middle_x(sketch, scan.width, wide), middle_y(sketch, scan.height, wide))
  prove every inside: List<List<Bool>> {
    if is_outlined(scan, sketch, dust, inside) {
      inside[middle_y(sketch, scan.height, from)][middle_x(sketch, scan.width, from)]
        == inside[y][x]
    }
  } by {
    spec enclosed = range_list(0, sketch.size()).map(spot => {
      inside.get(middle_y(sketch, scan.height, spot)) is some(row)
        and row.get(middle_x(sketch, scan.width, spot)) == true
    })

    prove every a in 0..sketch.size() {
      every b in 0..sketch.size() {
        if walking.can_step(sketch, any_paper, a, b) { enclosed[a] == enclosed[b] }
      }
    } by {
      stays_on_step(scan, sketch, inside, min(a, b), max(a, b))
    }

    prove walking.is_enclosure(sketch, any_paper, enclosed)
    prove enclosed[from] == enclosed[wide]
    prove is_outlined(scan, sketch, no_dust, inside)
    prove every b in 0..scan.height {
      every a in 0..scan.width {
        if spot_under(sketch, scan.width, scan.height, a, b) == wide {
          inside[b][a] == inside[wide_y][wide_x]
        }
      }
    } by {
      stays_in_spot(scan, sketch, dust, inside, a, b, wide_x, wide_y)
    }
  }
}
