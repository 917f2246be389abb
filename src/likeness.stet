// Recognizes a silhouette that has been moved, turned or flipped over.
part proofs/likeness

import ./motion { Motion }
import ./outline { Outline }
import ./plane { Turn }
import ./surd { Surd }

// The length of a side, and the turn at its end.
data Stride { length: Surd, turn: Turn }

// An outline's strides, in order. Moving or turning the outline only changes which comes first.
pub type Profile { strides: List<Stride> }

pub fn Profile.new(silhouette: Outline) -> Profile {
  claim result.describes(silhouette)

  sides = silhouette.sides
  prove every side in sides {
    if side.length() returns length { motion.WideSurd.of(length) == motion.length_of(side) }
  } by {
    motion.lengths_agree(side)
  }

  Profile {
    strides: List.filled_by(sides.size, at => Stride {
      length: sides[at].length(),
      turn: sides[at].direction.turn_to(sides[(at + 1) % sides.size].direction),
    }),
  }
}

pub spec fn Profile.describes(self, silhouette: Outline) -> Bool {
  sides = silhouette.sides
  @strides.size == sides.size and every at in 0..sides.size {
    motion.WideSurd.of(@strides[at].length) == motion.length_of(sides[at])
      and @strides[at].turn
        == sides[at].direction.turn_to(sides[motion.side_after(at, 1, false, sides.size)].direction)
  }
}

// The stride that's this many steps on from side `start`. A mirror image meets the same
// sides in reverse, so each ends in the turn that used to come before it.
fn Profile.stride(self, start: Size, steps: Size, is_mirrored: Bool) -> Stride {
  count = @strides.size
  if not is_mirrored { return @strides[(start + steps) % count] }
  Stride {
    length: @strides[(start - steps).floor_mod(count)].length,
    turn: @strides[(start - steps - 1).floor_mod(count)].turn,
  }
}

fn Profile.retraces(self, other: Profile, start: Size, is_mirrored: Bool) -> Bool {
  claim if start < @strides.size == other.strides.size {
    result == @matches(other, start, is_mirrored)
  }

  for steps, stride in other.strides {
    if @stride(start, steps, is_mirrored) != stride { return false }
  }

  true
}

pub fn Profile.is_like(self, other: Profile) -> Bool {
  claim never panics
  claim result == @matches_somehow(other)

  if @strides.size != other.strides.size { return false }
  for start in 0..@strides.size {
    if @retraces(other, start, false) or @retraces(other, start, true) { return true }
  }

  false
}

// Two outlines are alike just when one is the other, moved, turned or flipped over.
pub proof fn likeness_is_congruence(a: Outline, b: Outline, of_a: Profile, of_b: Profile) {
  require of_a.describes(a) and of_b.describes(b)

  claim of_a.is_like(of_b) == motion.are_congruent(a, b)

  prove every move: Motion, start: Int {
    if move.lays(a, b, start) { of_a.matches(of_b, start, move.is_flipped) }
  } by {
    a_copy_has_the_same_strides(a, b, of_a, of_b, move, start)
  }

  prove every start: Int, is_mirrored: Bool {
    if of_a.matches(of_b, start, is_mirrored) { motion.are_congruent(a, b) }
  } by {
    the_same_strides_make_a_copy(a, b, of_a, of_b, start, is_mirrored)
  }
}
