// Rates a figure by how much its outline gives away.
import ./figure { Figure }
import ./outline { Outline }
import ./plane { Direction, Edge, Point }

// Five triangles and two quadrilaterals have this many edges, and as many corners.
pub const edge_count = 23

pub data Exposure { edges: Size, corners: Size }

pub fn Exposure.clues(self) -> Int { @edges + @corners }

pub fn Exposure.tells_more_than(self, other: Exposure) -> Bool {
  (@clues(), @edges) > (other.clues(), other.edges)
}

// Where a polygon turns, and which way its edges run before and after that.
data Corner { point: Point, before: Direction, after: Direction }

fn corners(polygon: [Edge]) -> List<Corner> {
  List.filled_by(polygon.size, at => Corner {
    point: polygon[at].from,
    before: polygon[(at + polygon.size - 1) % polygon.size].direction,
    after: polygon[at].direction,
  })
}

// Counts the edges that no other piece lies along, and the corners that the outline shares.
pub fn exposure(figure: Figure, silhouette: Outline) -> Exposure {
  piece_edges = figure.edges()
  shown = corners(silhouette.sides)
  Exposure {
    edges: piece_edges.count(edge => outline.is_open(edge, piece_edges)),
    corners: figure.tiles.flat_map(tile => corners(tile.edges)).count(corner => shown.has(corner)),
  }
}

// From easiest to hardest. The bands put about a quarter of a series' cards in each.
pub table Grade | title: Str | fewest_clues: Int | most_clues: Int {
  easy          | "Easy"     | 16                | 46
  medium        | "Medium"   | 14                | 15
  hard          | "Hard"     | 12                | 13
  expert        | "Expert"   | 0                 | 11
}

pub fn Exposure.grade(self) -> Grade {
  claim if @clues() <= 2 * edge_count { result.fewest_clues <= @clues() <= result.most_clues }

  Grade.all.first_where(grade => @clues() >= grade.fewest_clues)
    else panic("a count isn't negative")
}

pub proof fn giving_more_away_is_never_harder(less: Exposure, more: Exposure) {
  require less.edges + less.corners <= more.edges + more.corners

  claim Int(more.grade()) <= Int(less.grade())
}
