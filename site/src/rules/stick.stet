// The stick can point any way, so it's modeled as a disc. Its length is the disc's diameter, in
// pixels of the sketch.
pub const longest_stick = 80

pub type Stick = Int where 0 <= it <= longest_stick

// A pixel's clearance is the square of its distance from the nearest ink. This is the least
// clearance at which the stick fits.
pub fn clearance_for(stick: Stick) -> Int {
  claim result >= 1
  claim every clearance: Int { (clearance >= result) == (4 * clearance > stick * stick) }

  stick * stick / 4 + 1
}
