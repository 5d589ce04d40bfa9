// Slides a page's pieces, all of them or none.
import ./linkage { Link, Step }
import ./page { Fixing, Offset, Page, Piece, Spot }

// Why a mechanism can't move. Pieces and joints are named by their positions in the page's lists.
pub type Cause =
  | pulled_both_ways(joint: Size)
  | end_of_slot(piece: Size)
  | hits_page(piece: Size, spot: Spot)
  | hits_piece(piece: Size, other: Size, spot: Spot)

// `steps` says which way each piece was being pulled.
pub data Jam { steps: List<Step>, cause: Cause }

pub data Motion { steps: List<Step>, offsets: List<Offset> }

// Returns the way that each piece is pulled when `driver` moves by `step`.
fn follow_joints(page: Page, fixings: [Fixing], driver: Size, step: Step) -> List<Step> {
  require fixings.size == page.joints.size and driver < page.pieces.size and step != 0

  var holding = List<Size>(), links = List<Link>()
  for at, joint in page.joints {
    if fixings[at] is :unglued { continue }
    holding.push(at)
    links.push(joint.link)
  }

  spread = linkage.spread(page.pieces.size, links, driver, step)
  if spread.conflict is some(at) {
    fail Jam { steps: spread.steps, cause: :pulled_both_ways(holding[at]) }
  }

  spread.steps
}

// Returns where this piece would run into a wall, a pivot or the edge of the page.
fn find_obstacle(page: Page, piece: Piece, offset: Offset) -> Spot? {
  for part in piece.parts {
    spot = piece.spot_of(part, offset)
    if page.terrain_at(spot).stops_pieces { return spot }
  }

  none
}

// A piece's offset before and after a pull.
data Travel { from: Offset, to: Offset }

// Returns where two pieces would meet. Two parts that would swap places meet too.
fn find_crash(piece: Piece, travel: Travel, other: Piece, other_travel: Travel) -> Spot? {
  for part in piece.parts {
    target = piece.spot_of(part, travel.to)
    for other_part in other.parts {
      other_target = other.spot_of(other_part, other_travel.to)
      is_swap = target == other.spot_of(other_part, other_travel.from)
        and other_target == piece.spot_of(part, travel.from)
      if target == other_target or is_swap { return target }
    }
  }

  none
}

// Returns the first thing that's in the way of moving the pieces from `before` to `after`.
fn find_block(page: Page, before: [Offset], after: [Offset]) -> Cause? {
  require before.size == page.pieces.size and after.size == page.pieces.size

  for i, piece in page.pieces {
    if after[i] == before[i] { continue }
    if find_obstacle(page, piece, after[i]) is some(spot) { return :hits_page(i, spot) }

    travel = Travel { from: before[i], to: after[i] }
    for j, other in page.pieces {
      if j == i { continue }
      crash = find_crash(piece, travel, other, Travel { from: before[j], to: after[j] })
      if crash is some(spot) { return :hits_piece(i, j, spot) }
    }
  }

  none
}

// Returns where every piece ends up when `driver` moves by `step`, or fails with a Jam.
pub fn slide(page: Page, offsets: [Offset], fixings: [Fixing], driver: Size, step: Step) -> Motion {
  require offsets.size == page.pieces.size and fixings.size == page.joints.size
  require driver < page.pieces.size and step != 0

  steps = follow_joints(page, fixings, driver, step)
  var moved = List<Offset>()
  for i, piece in page.pieces {
    offset = Int(offsets[i]) + steps[i]
    if not (piece.min_offset <= offset <= piece.max_offset) {
      fail Jam { steps, cause: :end_of_slot(i) }
    }

    moved.push(offset)
  }

  if find_block(page, offsets, moved) is some(cause) { fail Jam { steps, cause } }
  Motion { steps, offsets: moved }
}
