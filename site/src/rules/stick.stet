// The stick can point any way, so it's modeled as a disc. Its length is the disc's diameter, in
// pixels of the sketch.
pub const longest_stick = 80

pub type Stick = Int where 0 <= it <= longest_stick

// A pixel's clearance is the square of its distance from the nearest ink. This is the least
// clearance at which the stick fits.
pub fn clearance_for(stick: Stick) -> Int {
  claim result >= 1
  claim every clearance: Int { (clearance >= result) == (4 * clearance > stick * stick) }

  stick * stick / 4 + 1
}

// The other way round: the longest stick that fits on paper with this clearance.
pub fn longest_fit(clearance: Int) -> Int {
  require clearance >= 1
  claim every stick in 0..=longest_stick { (stick <= result) == (4 * clearance > stick * stick) }

  (4 * clearance - 1).isqrt()
}

// The sticks that a dog carries in turn, down to one that fits on any pixel of paper. Each is only
// a fifth shorter than the last, so a color has its narrow parts before a rival's stick gets in.
pub fn sticks_after(stick: Stick) -> List<Stick> {
  claim every i, shorter in result {
    shorter < if i == 0 { stick } else { result[i - 1] }
  }

  claim stick <= 1 or result.last() == 1

  var sticks = List<Stick>(), last = stick
  while last > 1 {
    last = last * 4 / 5
    sticks.push(last)
  }

  sticks
}

expect sticks_after(40) == [32, 25, 20, 16, 12, 9, 7, 5, 4, 3, 2, 1]
expect sticks_after(1) == []
