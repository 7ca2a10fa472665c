// Browsers refuse a canvas that's much larger than this across.
pub const longest_picture = 8192

pub type Span = Int where 1 <= it <= longest_picture

// One side of a page can be cut into `count` pixels, or into `other_count`. For each pixel of the
// first kind, this gives the one of the second kind that lies under its middle.
pub fn under_middles(count: Size, other_count: Span) -> List<i32> {
  claim result.size == count
  claim every pixel, other in result {
    2 * other * count <= (2 * pixel + 1) * other_count < 2 * (other + 1) * count
  }

  claim every pixel, other in result {
    other == under_middle(pixel, count, other_count) and 0 <= other < other_count
  }

  List.filled_by(count, pixel => i32((2 * pixel + 1) * other_count / (2 * count)))
}

// The same for one pixel.
pub spec fn under_middle(pixel: Int, count: Int, other_count: Int) -> Int {
  opaque

  claim if 0 <= pixel < count and other_count > 0 { 0 <= result < other_count }

  if count > 0 { (2 * pixel + 1) * other_count / (2 * count) } else { 0 }
}

pub proof fn keeps_order(pixel: Int, later: Int, count: Int, other_count: Int) {
  require 0 <= pixel <= later and count > 0 and other_count > 0
  claim under_middle(pixel, count, other_count) <= under_middle(later, count, other_count)
}

// Where the pixels are the finer, the next one is in the same coarse pixel or the one after.
pub proof fn skips_none(pixel: Int, count: Int, other_count: Int) {
  require 0 < other_count <= count and 0 <= pixel
  claim 0
    <= under_middle(pixel + 1, count, other_count) - under_middle(pixel, count, other_count)
    <= 1
}

// A coarse pixel has the fine one that's under its middle, and that's half a coarse one from the
// page's edge.
pub proof fn comes_back(pixel: Int, count: Int, other_count: Int) {
  require 0 <= pixel < count <= other_count

  spec middle = under_middle(pixel, count, other_count)
  claim under_middle(middle, other_count, count) == pixel
  claim other_count / count / 2 <= middle <= other_count - other_count / count / 2
}

expect under_middles(3, 3) == [0, 1, 2]
expect under_middles(2, 10) == [2, 7]
expect under_middles(5, 2) == [0, 0, 1, 1, 1]
