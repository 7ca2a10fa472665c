// Browsers refuse a canvas that's much larger than this across.
pub const longest_picture = 8192

pub type Span = Int where 1 <= it <= longest_picture

// One side of a page can be cut into `count` pixels, or into `other_count`. This is the pixel of
// the second kind that lies under the middle of one of the first.
pub fn under_middle(pixel: Int, count: Size, other_count: Span) -> Int {
  require 0 <= pixel < count
  claim 0 <= result < other_count
  claim 2 * result * count <= (2 * pixel + 1) * other_count < 2 * (result + 1) * count

  (2 * pixel + 1) * other_count / (2 * count)
}

// The same for each pixel in turn.
pub fn under_middles(count: Size, other_count: Span) -> List<i32> {
  claim result.size == count
  claim every pixel, other in result { other == under_middle(pixel, count, other_count) }

  List.filled_by(count, pixel => i32(under_middle(pixel, count, other_count)))
}

expect under_middles(3, 3) == [0, 1, 2]
expect under_middles(2, 10) == [2, 7]
expect under_middles(5, 2) == [0, 0, 1, 1, 1]
