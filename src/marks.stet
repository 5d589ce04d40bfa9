// Chooses the marks that show on the page how a mechanism moved, or why it didn't.
import ./board { Board }
import ./game { News }
import ./linkage { Step }
import ./mechanism { Jam }
import ./page { Direction, Part, Piece, Side, Spot }

pub type MarkKind = arrow(Direction) | cross | star
pub data Mark { spot: Spot, kind: MarkKind }

// Returns the part of a piece that leads on this side when the piece moves by `step`.
fn leading_part(piece: Piece, side: Side, step: Step) -> Part? {
  piece.parts
    .filter(part => part.side == side and part.kind is not :flap)
    .max_by(part => step * if piece.axis is :horizontal { Int(part.x) } else { Int(part.y) })
}

// Marks the leading end of a piece, on each side where it has one.
fn mark_ends(board: Board, index: Size, step: Step, kind: MarkKind) -> List<Mark> {
  piece = board.page.pieces[index]
  Side.all.filter_map(side => {
    part = try leading_part(piece, side, step)
    Mark { spot: piece.spot_of(part, board.pose.offsets[index]), kind }
  })
}

fn arrow(board: Board, index: Size, step: Step) -> List<Mark> {
  if step == 0 { return [] }
  mark_ends(board, index, step, :arrow(Direction.along(board.page.pieces[index].axis, step)))
}

fn arrows(board: Board, steps: [Step]) -> List<Mark> {
  var marks = List<Mark>()
  for index, step in steps { marks.append(arrow(board, index, step)) }
  marks
}

fn cross(spot: Spot) -> List<Mark> { [Mark { spot, kind: :cross }] }

fn blame(board: Board, jam: Jam) -> List<Mark> {
  match jam.cause {
    :pulled_both_ways(joint) => {
      piece = board.page.joints[joint].link.second
      arrow(board, piece, -jam.steps[piece]) + cross(board.joint_spot(joint))
    }
    :end_of_slot(piece) => mark_ends(board, piece, jam.steps[piece], :cross)
    :hits_page(_, spot) | :hits_piece(_, _, spot) => cross(spot)
  }
}

// Later marks go on top of earlier ones.
pub fn marks_for(board: Board, news: News) -> List<Mark> {
  match news {
    :did(:slid(_, steps)) => arrows(board, steps)
    :refused(:jammed(_, jam)) => arrows(board, jam.steps) + blame(board, jam)
    :refused(:no_footing(spot, steps)) => arrows(board, steps) + cross(spot)
    :refused(:hole_covered(_, spot)) => cross(spot)
    :hint(move) => [Mark { spot: move?.from else board.page.goal, kind: :star }]
    else => []
  }
}
