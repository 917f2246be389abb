// Recognizes a silhouette that has been moved, turned or flipped over.
import ./outline { Outline }
import ./plane { Turn }
import ./surd { Surd }

// The length of a side, and the turn at its end.
data Stride { length: Surd, turn: Turn }

// A walk around an outline. Moving or turning the outline only changes where the walk starts.
pub type Profile { strides: List<Stride> }

pub fn Profile.new(silhouette: Outline) -> Profile {
  sides = silhouette.sides
  Profile {
    strides: List.filled_by(sides.size, at => Stride {
      length: sides[at].length(),
      turn: sides[at].direction.turn_to(sides[(at + 1) % sides.size].direction),
    }),
  }
}

// The stride that's this many steps into a walk from side `start`. A mirror image meets the same
// sides in reverse, so each ends in the turn that used to come before it.
fn Profile.stride(self, start: Size, steps: Size, is_mirrored: Bool) -> Stride {
  count = @strides.size
  if not is_mirrored { return @strides[(start + steps) % count] }
  Stride {
    length: @strides[(start - steps).floor_mod(count)].length,
    turn: @strides[(start - steps - 1).floor_mod(count)].turn,
  }
}

fn Profile.retraces(self, other: Profile, start: Size, is_mirrored: Bool) -> Bool {
  for steps, stride in other.strides {
    if @stride(start, steps, is_mirrored) != stride { return false }
  }

  true
}

pub fn Profile.is_like(self, other: Profile) -> Bool {
  if @strides.size != other.strides.size { return false }
  for start in 0..@strides.size {
    if @retraces(other, start, false) or @retraces(other, start, true) { return true }
  }

  false
}
