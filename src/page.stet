// What a page is made of. None of this changes during play.
import ./linkage { Link, Step }

pub const width = 13
pub const height = 9

pub type Column = Int where 0 <= it < width
pub type Row = Int where 0 <= it < height

// How far a piece is from where the page starts it, toward the right or the bottom.
pub type Offset = Int where -width <= it <= width

pub type Axis = horizontal | vertical

pub table Side | other: Side {
  front        | :back
  back         | :front
}

pub table Direction | axis: Axis  | step: Step | opposite: Direction {
  up                | :vertical   | -1         | :down
  down              | :vertical   | 1          | :up
  left              | :horizontal | -1         | :right
  right             | :horizontal | 1          | :left
}

// The rules and their claims both read the tables in this file, so a slip in one would get past the
// other proofs. The claims below each table say it again in other words.
claim every side: Side { side.other != side }

claim every direction: Direction {
  direction.opposite.axis == direction.axis and direction.opposite.step == -direction.step
}

pub table Direction.along(axis: Axis, step: Step) -> Direction {
  :vertical   | -1 => :up
  :vertical   | _  => :down
  :horizontal | -1 => :left
  :horizontal | _  => :right
}

claim every direction: Direction { Direction.along(direction.axis, direction.step) == direction }

// A cell on one side of the page, or beyond its edge. The back isn't mirrored, so the same x and y
// name both faces of one bit of paper.
pub data Spot { side: Side, x: Int, y: Int }

pub fn Spot.moved(self, axis: Axis, distance: Int) -> Spot {
  match axis {
    :horizontal => Spot { ..self, x: @x + distance }
    :vertical => Spot { ..self, y: @y + distance }
  }
}

pub fn Spot.toward(self, direction: Direction) -> Spot {
  claim result.side == @side and match direction {
    :up => result.x == @x and result.y == @y - 1
    :down => result.x == @x and result.y == @y + 1
    :left => result.x == @x - 1 and result.y == @y
    :right => result.x == @x + 1 and result.y == @y
  }

  @moved(direction.axis, direction.step)
}

pub table Terrain | has_footing: Bool | stops_pieces: Bool {
  paper           | true              | false
  hole            | true              | false
  gap             | false             | false
  wall            | false             | true
  firm_pivot      | false             | true
  loose_pivot     | true              | true
  edge            | false             | true
}

claim every terrain: Terrain {
  terrain.has_footing == (terrain is :paper | :hole | :loose_pivot)
    and terrain.stops_pieces == (terrain is :wall | :firm_pivot | :loose_pivot | :edge)
}

pub table PartKind | has_footing: Bool {
  tower            | false
  bridge           | true
  wing             | true
  tab              | false
  strip            | true
  flap             | true
}

claim every kind: PartKind { kind.has_footing == (kind is not :tower | :tab) }

// One cell of a piece, where the page starts it.
pub data Part { kind: PartKind, side: Side, x: Column, y: Row }

pub type Color = red | blue | yellow | purple | orange

// Scenery on the front and its strip on the back are parts of one piece, with one offset between
// them. That's why the two sides can't disagree.
pub data Piece {
  color: Color,
  // What the piece is on the front, or `strip` if it only has a back.
  scenery: PartKind,
  axis: Axis,
  min_offset: Offset,
  max_offset: Offset,
  parts: List<Part>,
}

pub fn Piece.spot_of(self, part: Part, offset: Offset) -> Spot {
  // Every part goes the whole offset along the piece's axis, whatever it is and whichever side it's
  // on. So scenery and its strip never drift apart.
  claim result.side == part.side
  claim result.x - part.x == if @axis is :horizontal { offset } else { 0 }
  claim result.y - part.y == if @axis is :vertical { offset } else { 0 }

  Spot { side: part.side, x: part.x, y: part.y }.moved(@axis, offset)
}

// A firm joint always holds. The other two are loose joints, which the worm can glue and peel.
pub type Fixing = firm | glued | unglued

// A joint on the back. If its link reverses it's a pivot, which is pinned to the page. Otherwise
// it's a flap, which is a part of the link's first piece.
pub data Joint { link: Link, x: Column, y: Row, starts_as: Fixing }

// How a page's pieces and glue lie.
pub data Arrangement { offsets: List<Offset>, fixings: List<Fixing> }

// What the gaps and walls on the front are drawn as.
pub type Setting = meadow | castle | sky

pub data Page {
  title: Text,
  story: Text,
  setting: Setting,
  // Each side row by row, with the front first.
  terrain: [Terrain; 2 * height * width],
  pieces: List<Piece>,
  joints: List<Joint>,
  // The dabs of glue that the worm starts with.
  spare_glue: u8,
  start: Spot,
  goal: Spot,
  // Whether the goal is the crane, and not just the corner of the page.
  has_crane: Bool,
  // The arrangements in which a worm that hurried back to the start would be cut off from the goal.
  dead_ends: List<Arrangement> = [],
} where joints.all(joint => joint.link.first < pieces.size and joint.link.second < pieces.size)

pub fn Page.terrain_at(self, spot: Spot) -> Terrain {
  claim if spot.x < 0 or spot.x >= width or spot.y < 0 or spot.y >= height { result is :edge }

  if not (0 <= spot.x < width and 0 <= spot.y < height) { return :edge }
  @terrain[(Int(spot.side) * height + spot.y) * width + spot.x]
}

// A part of the piece at this position in the page's list.
pub data Cover { piece: Size, kind: PartKind }

// Returns what lies on this spot while the pieces are at these offsets.
pub fn Page.cover_at(self, offsets: [Offset], spot: Spot) -> Cover? {
  require offsets.size == @pieces.size

  for at, piece in @pieces {
    for part in piece.parts {
      if piece.spot_of(part, offsets[at]) == spot { return Cover { piece: at, kind: part.kind } }
    }
  }

  none
}
