// Draws the cards, the keys and the set to cut out. They share one page and one scale, so the
// pieces cover a silhouette exactly.
import markup
import ./outline { Outline }
import ./pieces { Piece, Tile }
import ./plane { Point }
import ./pose { Pose }
import ./rating
import ./series { Card }

// The side of the square that the pieces are cut from.
pub type Millimeters = Int where it >= 1

// Page coordinates are tenths of the pieces' unit, and the origin is the center of the frame.
const scale = 10.0
const page_width = 260.0
const page_height = 340.0

const ink = "#1d2433"

table color(piece: Piece) -> Str {
  :large_a       => "#e8705a"
  :large_b       => "#4f9bd1"
  :medium        => "#f4c752"
  :small_a       => "#a98bd0"
  :small_b       => "#f4a9bd"
  :square        => "#6fbf8e"
  :parallelogram => "#f29e4c"
}

fn decimal(value: F64) -> Text { value.to_fixed(2).without_trailing_zeros() }

fn polygon_points(corners: [Point], pose: Pose) -> Text {
  corners
    .map(corner => pose.place(corner))
    .map(spot => "{decimal(spot.x * scale)},{decimal(spot.y * scale)}")
    .join(" ")
}

// This is given no pieces, so no seam can show, even to someone who opens the file in an editor.
fn silhouette_art(silhouette: Outline, pose: Pose) -> Html {
  "<polygon points=\"{polygon_points(silhouette.corners(), pose)}\" fill=\"{ink}\"/>"
}

fn pieces_art(tiles: [Tile], pose: Pose) -> Html {
  var polygons = List<Html>()
  for tile in tiles {
    points = polygon_points(tile.edges.map(edge => edge.from), pose)
    polygons.push("<polygon points=\"{points}\" fill=\"{color(tile.piece)}\"/>\n")
  }

  "<g stroke=\"{ink}\" stroke-width=\"0.6\" stroke-linejoin=\"round\">\n{polygons}</g>"
}

data Captions { title: Text, label: Text, note: Text }

// In millimeters.
pub data PageSize { width: F64, height: F64 }

pub fn page_size(size: Millimeters) -> PageSize {
  millimeters = F64(size) / (pieces.square_side.to_float() * scale)
  PageSize { width: page_width * millimeters, height: page_height * millimeters }
}

// A4 is 210 by 297 mm, and this leaves a margin of 10 mm all round.
pub fn PageSize.fits_a4(self) -> Bool { @width <= 190.0 and @height <= 277.0 }

fn page(captions: Captions, art: Html, size: Millimeters) -> Text {
  paper = page_size(size)
  svg: Html = """
    <svg xmlns="http://www.w3.org/2000/svg" viewBox="-130 -170 {page_width} {page_height}"
      width="{decimal(paper.width)}mm" height="{decimal(paper.height)}mm"
      font-family="Georgia, serif" fill="{ink}">
    <title>{captions.title}</title>
    <rect x="-128" y="-168" width="256" height="336" rx="8" fill="white" stroke="{ink}" stroke-width="0.6"/>
    <text x="-115" y="-147" font-size="10">{captions.title}</text>
    <text x="115" y="-147" font-size="10" font-style="italic" text-anchor="end">{captions.label}</text>
    <path d="M-115 -140H115M-115 140H115" stroke="{ink}" stroke-width="0.3"/>
    {art}
    <text y="152" font-size="6.5" text-anchor="middle">{captions.note}</text>
    <text y="161" font-size="5" text-anchor="middle">For a set cut from a square of {size} mm. Print at actual size.</text>
    </svg>
    """
  "{svg.text()}\n"
}

pub fn puzzle_side(card: Card, size: Millimeters) -> Text {
  captions = Captions {
    title: "Series {card.series}, No. {card.number}",
    label: card.puzzle.exposure.grade().title,
    note: "Cover the shape with all seven pieces.",
  }

  page(captions, silhouette_art(card.puzzle.silhouette, card.puzzle.pose), size)
}

pub fn key(card: Card, size: Millimeters) -> Text {
  seen = card.puzzle.exposure
  captions = Captions {
    title: "Series {card.series}, No. {card.number}",
    label: "Key",
    note: "{seen.grade().title}: the outline shows {seen.edges.with_noun("edge", "edges")} and "
      + "{seen.corners.with_noun("corner", "corners")}, out of {rating.edge_count} of each.",
  }

  page(captions, pieces_art(card.puzzle.figure.tiles, card.puzzle.pose), size)
}

pub fn set_to_cut_out(size: Millimeters) -> Text {
  captions = Captions {
    title: "The seven pieces",
    label: "To cut out",
    note: "Cut along every line. Any piece may be turned over.",
  }

  page(captions, pieces_art(pieces.uncut_square(), Pose {}), size)
}
