import ./samples { at }

fn level_edge(from: Int, to: Int, y: Int = 0) -> Edge {
  Edge { from: at(from, y), to: at(to, y), direction: if from < to { :east } else { :west } }
}

expect Point {}.moved(:north_west, Surd { roots: 4 }) == at(-4, 4)
expect level_edge(8, 0).middle() == at(4, 0)

test "the eight sides of an octagon end exactly where they began" {
  var point = at(3, 5)
  for direction in Direction.all { point = point.moved(direction, Surd { whole: 4 }) }
  expect point == at(3, 5)
}

test "points that nearly tie on a diagonal are still told apart" {
  // The sums of their coordinates differ by 114,243 - 80,782√2, which is 0.000004.
  whole = Point { x: Surd { whole: 30_000, roots: -40_391 }, y: Surd { whole: 30_000 } }
  roots = Point { x: Surd { whole: -30_000, roots: 40_391 }, y: Surd { whole: -24_243 } }
  expect whole.along(:north_east) > roots.along(:north_east)
}

test "an edge is as long as the step that made it" {
  direction = each(Direction.all)
  length = each(Surd { whole: 4 }, Surd { roots: 4 }, Surd { whole: 8, roots: -4 })
  edge = Edge { from: at(1, 2), to: at(1, 2).moved(direction, length), direction }
  expect edge.length() == length
}

test "edges make a seam only where they face each other along a stretch" {
  expect level_edge(0, 8).seam_with(level_edge(12, 6)) == level_edge(6, 8)
  expect level_edge(0, 8).seam_with(level_edge(4, 2)) == level_edge(2, 4)
  expect level_edge(0, 8).seam_with(level_edge(12, 8)) is none
  expect level_edge(0, 8).seam_with(level_edge(0, 8)) is none
  expect level_edge(0, 8).seam_with(level_edge(8, 0, y: 1)) is none
}
