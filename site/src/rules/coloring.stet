import json { Json }
import ./fence { Fence }
import ./layer { Dab }
import ./stick { Stick }

// All that someone has done to a sketch. The picture follows from this.
pub data Coloring {
  stick: Stick = 36,
  dabs: List<Dab> = [],
  // The newest is last.
  fences: List<Fence> = [],
  // Whether the dabs have changed while a fence stood. One may then be in a patch that has gone.
  was_colored_with_fences: Bool = false,
  ignores_pencil: Bool = false,
  // Whether the dabs have changed while blue pencil was ignored. One may then be on the pencil.
  was_colored_without_pencil: Bool = false,
}

pub Coloring is Json

// The part of a coloring that changes a picture's walls.
pub data Walls { fences: List<Fence> = [], ignores_pencil: Bool = false }

pub fn Walls.are_as_drawn(self) -> Bool { @fences.is_empty() and not @ignores_pencil }

pub fn Coloring.walls(self) -> Walls { Walls { fences: @fences, ignores_pencil: @ignores_pencil } }

// What's saved may have been made for a sketch of another size.
pub fn Coloring.within(self, spot_count: Int) -> Coloring {
  claim result.stick == @stick and identical(result.fences, @fences)
  claim result.ignores_pencil == @ignores_pencil
  claim every dab in result.dabs { dab.spot < spot_count }
  claim if @dabs.all(dab => dab.spot < spot_count) { identical(result, self) }

  Coloring { ..self, dabs: @dabs.filter(dab => dab.spot < spot_count) }
}

// Whether a fence could have left any dab on a wall.
fn Coloring.has_met_fences(self) -> Bool { @was_colored_with_fences or not @fences.is_empty() }

// The same for a turn of the switch for blue pencil.
fn Coloring.has_ignored_pencil(self) -> Bool { @was_colored_without_pencil or @ignores_pencil }

// If not, each dab is where it would be on the picture as it was drawn.
pub fn Coloring.has_changed_walls(self) -> Bool { @has_met_fences() or @has_ignored_pencil() }

pub fn Coloring.with_dabs(self, take dabs: List<Dab>) -> Coloring {
  Coloring {
    ..self,
    dabs,
    was_colored_with_fences: @has_met_fences(),
    was_colored_without_pencil: @has_ignored_pencil(),
  }
}

pub fn Coloring.ignoring_pencil(self, ignores_pencil: Bool) -> Coloring {
  claim result.ignores_pencil == ignores_pencil
  claim identical(result, Coloring { ..self, ignores_pencil: result.ignores_pencil })

  Coloring { ..self, ignores_pencil }
}

pub fn Coloring.with_fence(self, fence: Fence) -> Coloring {
  claim identical(result, Coloring { ..self, fences: result.fences })
  claim identical(result.fences, @fences + [fence])

  Coloring { ..self, fences: @fences + [fence] }
}

pub fn Coloring.without_fence(self, index: Int) -> Coloring {
  require 0 <= index < @fences.size
  claim identical(result, Coloring { ..self, fences: result.fences })
  claim identical(result.fences, @fences[..index] + @fences[index + 1..])

  var rest = self
  rest.fences.remove(index)
  rest
}

pub proof fn fence_leaves_no_trace(coloring: Coloring, fence: Fence) {
  claim identical(coloring.with_fence(fence).without_fence(coloring.fences.size), coloring)
}

pub proof fn switch_leaves_no_trace(coloring: Coloring) {
  spec was_on = coloring.ignores_pencil
  claim identical(coloring.ignoring_pencil(not was_on).ignoring_pencil(was_on), coloring)
}
