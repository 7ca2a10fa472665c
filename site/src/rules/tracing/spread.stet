part of tracing

// How a color spreads from pixel to pixel. The *shore* is the pixels at which ink has stopped it,
// and each stage of the tracing adds to that.

fn row_start(width: Span, y: Int) -> Int { (y + 1) * (width + 2) + 1 }

fn strides(width: Span) -> [i32; 4] { [1, -1, i32(width + 2), -i32(width + 2)] }

// The pixels that have a spot, and are next to one that hasn't.
fn rim(spots: [i32], width: Span) -> List<i32> {
  claim is_rim(spots, width, result)

  var found = List<i32>()
  steps = strides(width)
  for pixel, spot in spots {
    invariant have_spots(spots, found)
    invariant every a in 0..spots.size {
      every b in 0..pixel {
        if spots[a] >= 0 and are_neighbors(width, a, b) and is_free(spots[b], true) {
          is_among(found, a)
        }
      }
    }

    if spot >= 0 or spot == margin { continue }
    for stride in steps {
      if spots[pixel + stride] >= 0 { found.push(i32(pixel + stride)) }
    }
  }

  found
}

// Each pixel of the front hands its spot on to its free neighbors, and they to theirs. Returns the
// pixels at which ink was in the way.
fn spread(
  edit spots: List<i32>,
  width: Span,
  take front: List<i32>,
  is_under_ink: Bool = false,
) -> List<i32> {
  proved require have_spots(spots, front)
  spec was_rim = is_rim(old spots, width, old front)
  claim has_flowed(old spots, spots, width, is_under_ink) and have_spots(spots, result)
  claim if was_rim { has_spread(spots, width, result, is_under_ink, [], []) }
  claim has_gone_on(old spots, spots, width, result, is_under_ink, [], [])

  var shore = List<i32>(), next_front = List<i32>()
  steps = strides(width)
  while not front.is_empty() {
    for done, pixel in front {
      for tried, stride in steps {
        invariant have_spots(spots, front)
          and have_spots(spots, shore)
          and have_spots(spots, next_front)
        invariant if was_rim {
          has_spread(spots, width, shore, is_under_ink, front[done..], next_front)
        }

        invariant has_gone_on(
          old spots,
          spots,
          width,
          shore,
          is_under_ink,
          front[done..],
          next_front,
        )
        invariant every i in 0..tried {
          has_tried(spots, shore, is_under_ink, pixel, pixel + steps[i])
        }

        next = pixel + stride
        if spots[next] == paper or (spots[next] == ink and is_under_ink) {
          spots[next] = spots[pixel]
          next_front.push(next)
        } else if spots[next] == ink {
          shore.push(pixel)
        }
      }
    }

    front.clear()
    front = replace(edit next_front, front)
  }

  shore
}
