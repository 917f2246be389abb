// The lemmas behind likeness.stet's claims.
part of likeness

// Whether the other profile's stride `at` is the one that this has there, from `start`.
spec fn Profile.matches_at(self, other: Profile, start: Int, is_mirrored: Bool, at: Int) -> Bool {
  require 0 <= start < @strides.size == other.strides.size and 0 <= at < @strides.size

  side = motion.side_after(start, at, is_mirrored, @strides.size)
  corner = if is_mirrored { motion.side_after(side, 1, true, @strides.size) } else { side }
  other.strides[at].length == @strides[side].length
    and other.strides[at].turn == @strides[corner].turn
}

spec fn Profile.matches(self, other: Profile, start: Int, is_mirrored: Bool) -> Bool {
  0 <= start < @strides.size == other.strides.size
    and every at in 0..@strides.size { @matches_at(other, start, is_mirrored, at) }
}

spec fn Profile.matches_somehow(self, other: Profile) -> Bool {
  any start in 0..@strides.size {
    @matches(other, start, false) or @matches(other, start, true)
  }
}

proof fn a_copy_has_the_same_stride(
  a: Outline,
  b: Outline,
  of_a: Profile,
  of_b: Profile,
  move: Motion,
  start: Int,
  at: Int,
) {
  require of_a.describes(a)
    and of_b.describes(b)
    and move.lays(a, b, start)
    and 0 <= at < a.sides.size

  claim of_a.matches_at(of_b, start, move.is_flipped, at)

  spec count = a.sides.size
  spec next = motion.side_after(at, 1, false, count)
  spec side = motion.side_after(start, at, move.is_flipped, count)
  spec next_side = motion.side_after(start, next, move.is_flipped, count)
  prove next_side == motion.side_after(side, 1, move.is_flipped, count)
  prove if move.is_flipped { side == motion.side_after(next_side, 1, false, count) }
  motion.a_side_keeps_its_length(move, a.sides[side], b.sides[at])
  motion.a_side_keeps_its_length(move, a.sides[next_side], b.sides[next])
  motion.turns_are_kept_or_reversed(
    move,
    a.sides[side].direction,
    a.sides[next_side].direction,
    b.sides[next].direction,
  )
}

proof fn a_copy_has_the_same_strides(
  a: Outline,
  b: Outline,
  of_a: Profile,
  of_b: Profile,
  move: Motion,
  start: Int,
) {
  require of_a.describes(a) and of_b.describes(b) and move.lays(a, b, start)

  claim of_a.matches(of_b, start, move.is_flipped)

  prove every at in 0..a.sides.size { of_a.matches_at(of_b, start, move.is_flipped, at) } by {
    a_copy_has_the_same_stride(a, b, of_a, of_b, move, start, at)
  }
}

// If a motion starts the first side off right, then the same strides keep the later ones right.
proof fn the_same_strides_lay_a_side(
  a: Outline,
  b: Outline,
  of_a: Profile,
  of_b: Profile,
  move: Motion,
  start: Int,
  at: Int,
) {
  require of_a.describes(a) and of_b.describes(b) and of_a.matches(of_b, start, move.is_flipped)
  require move.starts(a.sides[start], b.sides[0])
    and move.aim(a.sides[start].direction) == b.sides[0].direction
  require 0 <= at < a.sides.size
  decreases at

  claim move.lays_side(
    a.sides[motion.side_after(start, at, move.is_flipped, a.sides.size)],
    b.sides[at],
  )

  spec count = a.sides.size
  spec side = motion.side_after(start, at, move.is_flipped, count)
  if at > 0 {
    spec before = motion.side_after(start, at - 1, move.is_flipped, count)
    the_same_strides_lay_a_side(a, b, of_a, of_b, move, start, at - 1)
    motion.a_side_keeps_its_length(move, a.sides[before], b.sides[at - 1])
    prove side == motion.side_after(before, 1, move.is_flipped, count)
    prove if move.is_flipped { before == motion.side_after(side, 1, false, count) }
    prove b.sides[at - 1].to == b.sides[at].from
    prove if move.is_flipped {
      a.sides[side].to == a.sides[before].from
    } else {
      a.sides[before].to == a.sides[side].from
    }

    prove of_a.matches_at(of_b, start, move.is_flipped, at - 1)
    motion.turns_are_kept_or_reversed(
      move,
      a.sides[before].direction,
      a.sides[side].direction,
      b.sides[at].direction,
    )
  }

  prove move.starts(a.sides[side], b.sides[at])
    and move.aim(a.sides[side].direction) == b.sides[at].direction
  prove of_a.matches_at(of_b, start, move.is_flipped, at)
  motion.a_side_keeps_its_length(move, a.sides[side], b.sides[at])
}

proof fn the_same_strides_make_a_copy(
  a: Outline,
  b: Outline,
  of_a: Profile,
  of_b: Profile,
  start: Int,
  is_mirrored: Bool,
) {
  require of_a.describes(a) and of_b.describes(b) and of_a.matches(of_b, start, is_mirrored)

  claim motion.are_congruent(a, b)

  spec move = Motion.between(a.sides[start], b.sides[0], is_mirrored)
  prove every at in 0..a.sides.size {
    move.lays_side(a.sides[motion.side_after(start, at, is_mirrored, a.sides.size)], b.sides[at])
  } by {
    the_same_strides_lay_a_side(a, b, of_a, of_b, move, start, at)
  }

  prove move.lays(a, b, start)
}
