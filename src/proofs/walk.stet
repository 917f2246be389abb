// What it means for a walk to pair with a silhouette. Only claims use it.
part of walk

// Whether length / whole and side / perimeter differ by a fiftieth at most, either way. Both
// are multiplied by whole × perimeter, so that nothing has to be divided.
spec fn differ_by_a_fiftieth_at_most(
  length: Int,
  whole: Int,
  side: WideSurd,
  perimeter: WideSurd,
) -> Bool {
  opaque
  gap = WideSurd {
    whole: length * perimeter.whole - whole * side.whole,
    roots: length * perimeter.roots - whole * side.roots,
  }

  limit = WideSurd { whole: whole * perimeter.whole, roots: whole * perimeter.roots }
  not surd.is_positive(50 * gap.whole - limit.whole, 50 * gap.roots - limit.roots)
    and not surd.is_positive(-50 * gap.whole - limit.whole, -50 * gap.roots - limit.roots)
}

spec fn way_round(sides: [Edge]) -> WideSurd {
  WideSurd {
    whole: sides.sum(side => motion.length_of(side).whole),
    roots: sides.sum(side => motion.length_of(side).roots),
  }
}

// Whether the walk's side `at` runs as its partner does, once the silhouette is flipped and turned.
spec fn Walk.runs_along(self, silhouette: Outline, route: Route, turn: Turn, at: Int) -> Bool {
  require 0 <= at < @sides.size == silhouette.sides.size and route.start < @sides.size

  partner = silhouette.sides[motion.side_after(route.start, at, route.is_backward, @sides.size)]
  eighths = if route.is_flipped { 8 - Int(partner.direction) } else { Int(partner.direction) }
  Int(@sides[at].direction) == (eighths + turn) % 8
}

spec fn Walk.is_about_as_long(self, silhouette: Outline, route: Route, at: Int) -> Bool {
  require 0 <= at < @sides.size == silhouette.sides.size and route.start < @sides.size

  partner = silhouette.sides[motion.side_after(route.start, at, route.is_backward, @sides.size)]
  differ_by_a_fiftieth_at_most(
    @sides[at].length.value(),
    @sides.sum(side => side.length.value()),
    motion.length_of(partner),
    way_round(silhouette.sides),
  )
}

spec fn Walk.pairs_by(self, silhouette: Outline, route: Route, turn: Turn) -> Bool {
  route.start < @sides.size == silhouette.sides.size and every at in 0..@sides.size {
    @runs_along(silhouette, route, turn, at) and @is_about_as_long(silhouette, route, at)
  }
}

// Whether the silhouette can be turned or flipped so that, from some side and going some way round,
// each side runs as the walk's does, and has about its share.
pub spec fn Walk.goes_round(self, silhouette: Outline) -> Bool {
  opaque
  any route: Route, turn: Turn { @pairs_by(silhouette, route, turn) }
}
