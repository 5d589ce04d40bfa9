// Draws one side of a page.
import ./board { Board }
import ./game { Game }
import ./marks { Mark, marks_for }
import ./page { Direction, Part, Piece, Side, Spot, height, width }
import ./sheet { Sheet, Sprite }
import ./sprites

// The size of one cell on the screen.
pub const cell_columns = 3
pub const cell_rows = 2

pub const side_columns = width * cell_columns
pub const side_rows = height * cell_rows

// `shift` moves whatever is drawn by this many columns and rows.
type Painter { side: Side, sheet: Sheet, shift: (Int, Int) = (0, 0) }

// Draws nothing if the spot is on the other side.
fn Painter.stamp(edit self, spot: Spot, sprite: Sprite) {
  if spot.side == @side {
    @sheet.stamp(spot.x * cell_columns + @shift.0, spot.y * cell_rows + @shift.1, sprite)
  }
}

fn Painter.draw_terrain(edit self, board: Board) {
  for y in 0..height {
    for x in 0..width {
      spot = Spot { side: @side, x, y }
      kind = board.page.terrain_at(spot)
      @stamp(spot, sprites.terrain(kind, @side, board.page.setting, (x + y) % 2 == 1))
    }
  }

  @stamp(board.page.goal, if board.page.has_crane { sprites.crane } else { sprites.page_corner })
}

fn Painter.draw_slot(edit self, board: Board, piece: Piece) {
  for part in piece.parts {
    if part.kind is :flap { continue }
    for offset in piece.min_offset..=piece.max_offset {
      spot = piece.spot_of(part, offset)
      ground = board.page.terrain_at(spot)
      if ground is :paper | :gap { @stamp(spot, sprites.slot(piece, ground)) }
    }
  }
}

fn Painter.draw_piece(edit self, board: Board, index: Size) {
  piece = board.page.pieces[index]
  for part in piece.parts {
    is_top = not piece.parts.any(other => other == Part { ..part, y: other.y } and other.y < part.y)
    sprite = sprites.part(part.kind, piece.axis, piece.color, is_top)
    @stamp(piece.spot_of(part, board.pose.offsets[index]), sprite)
  }

  // The initial names the piece for a player who can't see its color.
  label = piece.parts.last_where(part => part.side == @side and part.kind is not :tab | :flap)
  if label is some(part) {
    @stamp(piece.spot_of(part, board.pose.offsets[index]), sprites.initial(piece.color, part.kind))
  }
}

fn Painter.draw_worm(edit self, worm: Spot, facing: Direction) {
  @stamp(worm, sprites.worm_head)
  @stamp(worm, sprites.worm_body(facing))
  @stamp(Spot { ..worm, side: worm.side.other }, sprites.worm_shadow)
}

fn Painter.draw_marks(edit self, marks: [Mark]) {
  for mark in marks {
    @stamp(mark.spot, match mark.kind {
      :arrow(direction) => sprites.arrow(direction)
      :cross => sprites.cross
      :star => sprites.star
    })
  }
}

// Draws what follows as far behind this piece's place as it is in a slide that's being shown.
fn Painter.shift_for_slide(edit self, game: Game, piece: Size) {
  thirds = if game.news is :did(:slid(_, steps)) { -Int(steps[piece]) * game.lag } else { 0 }
  @shift = match game.board().page.pieces[piece].axis {
    :horizontal => (thirds * cell_columns / 3, 0)
    :vertical => (0, thirds * cell_rows / 3)
  }
}

pub fn draw_side(game: Game, side: Side) -> Sheet {
  board = game.board()
  var painter = Painter { side, sheet: Sheet.new(side_columns, side_rows) }
  painter.draw_terrain(board)
  for piece in board.page.pieces { painter.draw_slot(board, piece) }
  for index in 0..board.page.pieces.size {
    painter.shift_for_slide(game, index)
    painter.draw_piece(board, index)
  }

  for index, joint in board.page.joints {
    if joint.link.reverses {
      painter.shift = (0, 0)
    } else {
      painter.shift_for_slide(game, joint.link.first)
    }

    sprite = sprites.joint(joint.link.reverses, board.pose.fixings[index])
    painter.stamp(board.joint_spot(index), sprite)
  }

  painter.shift = (0, 0)
  if game.news is :did(:slid(driver, _)) and game.lag > 0 {
    painter.shift_for_slide(game, driver)
  } else {
    painter.draw_marks(marks_for(board, game.news))
  }

  painter.draw_worm(board.pose.worm, game.bookmark.current().facing)
  painter.sheet
}
