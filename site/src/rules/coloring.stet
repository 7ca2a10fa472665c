import json { Json }
import ./layer { Dab }
import ./stick { Stick }

// All that someone has done to a sketch. The picture follows from this.
pub data Coloring { stick: Stick = 36, dabs: List<Dab> = [] }
pub Coloring is Json

// What's saved may have been made for a sketch of another size.
pub fn Coloring.within(self, spot_count: Int) -> Coloring {
  claim result.stick == @stick and every dab in result.dabs { dab.spot < spot_count }
  claim if @dabs.all(dab => dab.spot < spot_count) { result == self }

  Coloring { stick: @stick, dabs: @dabs.filter(dab => dab.spot < spot_count) }
}
