// Turns a page that's drawn as text into a Page. Sketches are part of the program, so a mistake in
// one is a panic.
//
// Each line of a map has a row of the front, a space, and the same row of the back. A cell is two
// characters. The first is its terrain:
//
//     .  paper      ~  a gap      #  a wall      o  a hole      @  the start      *  the goal
//
// The second repeats the first, unless something is on top:
//
//     a to e  a piece's scenery on the front, or its strip on the back
//     A to E  that piece's tab
//     1 to 9  a joint, by its position in the sketch's list
import ./linkage { Link }
import ./page { Axis, Color, Column, Fixing, Joint, Offset, Page, Part, PartKind, Piece, Row }
import ./page { Setting, Side, Spot, Terrain, height, width }

pub data Sketch {
  title: Text = "",
  story: Text = "",
  setting: Setting = :meadow,
  map: Text,
  // The pieces a, b, c and so on.
  pieces: List<Piece> = [],
  joints: List<JointSketch> = [],
  spare_glue: u8 = 0,
  has_crane: Bool = false,
}

pub data JointSketch { link: Link, fixing: Fixing }

// A piece that `to_page` will give its color and parts.
pub fn piece(scenery: PartKind, axis: Axis, min_offset: Offset, max_offset: Offset) -> Piece {
  Piece { color: :red, scenery, axis, min_offset, max_offset, parts: [] }
}

pub fn pivot(first: u8, second: u8, fixing: Fixing = :firm) -> JointSketch {
  JointSketch { link: Link { first: first - 'a', second: second - 'a', reverses: true }, fixing }
}

// A flap that sticks out from `first`, and is stuck to `second`.
pub fn flap(first: u8, second: u8, fixing: Fixing = :firm) -> JointSketch {
  JointSketch { link: Link { first: first - 'a', second: second - 'a', reverses: false }, fixing }
}

data Cell { side: Side, x: Column, y: Row, ground: u8, top: u8 }

fn read_cells(map: Str) -> List<Cell> {
  lines = map.lines()
  if lines.size != height or lines.any(line => line.size != 4 * width + 1) {
    panic("a map has {height} lines, with two sides of {width} cells")
  }

  var cells = List<Cell>()
  for side in Side.all {
    for y in 0..height {
      for x in 0..width {
        at = Int(side) * (2 * width + 1) + 2 * x
        cells.push(Cell { side, x, y, ground: lines[y][at], top: lines[y][at + 1] })
      }
    }
  }

  cells
}

fn Sketch.joint_on(self, cell: Cell) -> JointSketch? {
  if cell.top is '1'..='9' { @joints[cell.top - '1'] } else { none }
}

fn Sketch.terrain_of(self, cell: Cell) -> Terrain {
  if @joint_on(cell) is some(joint) and joint.link.reverses {
    return if joint.fixing is :firm { :firm_pivot } else { :loose_pivot }
  }

  match cell.ground {
    '.' | '@' | '*' => :paper
    '~' => :gap
    '#' => :wall
    'o' => :hole
    else => panic("unknown terrain in a map")
  }
}

// Returns what the piece at `index` has on this cell, if anything.
fn Sketch.part_on(self, cell: Cell, index: Size) -> Part? {
  kind: PartKind = if Int(cell.top) - 'a' == index {
    if cell.side is :front { @pieces[index].scenery } else { :strip }
  } else if Int(cell.top) - 'A' == index {
    :tab
  } else if @joint_on(cell) is some(joint)
      and not joint.link.reverses
      and joint.link.first == index {
    :flap
  } else {
    return none
  }

  Part { kind, side: cell.side, x: cell.x, y: cell.y }
}

fn find_mark(cells: [Cell], mark: u8) -> Cell {
  cells.first_where(cell => cell.ground == mark or cell.top == mark)
    else panic("a map has no {Char(mark)}")
}

fn Cell.spot(self) -> Spot { Spot { side: @side, x: @x, y: @y } }

pub fn Sketch.to_page(self) -> Page {
  cells = read_cells(@map)
  var terrain = [Terrain.gap; 2 * height * width]
  for at, cell in cells { terrain[at] = @terrain_of(cell) }

  pieces = List.filled_by(@pieces.size, index => {
    parts = cells.filter_map(cell => @part_on(cell, index))
    Piece { ..@pieces[index], color: Color.all[index], parts }
  })

  joints = List.filled_by(@joints.size, index => {
    cell = find_mark(cells, u8(index) + '1')
    Joint { link: @joints[index].link, x: cell.x, y: cell.y, starts_as: @joints[index].fixing }
  })

  Page {
    title: @title,
    story: @story,
    setting: @setting,
    terrain,
    pieces,
    joints,
    spare_glue: @spare_glue,
    start: find_mark(cells, '@').spot(),
    goal: find_mark(cells, '*').spot(),
    has_crane: @has_crane,
  }
}
