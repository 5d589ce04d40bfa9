// Slides a page's pieces, all of them or none.
import ./linkage { Link, Step, carries, is_part_of, is_torn, obeys }
import ./page { Fixing, Offset, Page, Piece, Spot }

// Why a mechanism can't move. Pieces and joints are named by their positions in the page's lists.
pub type Cause =
  | pulled_both_ways(joint: Size)
  | end_of_slot(piece: Size)
  | hits_page(piece: Size, spot: Spot)
  | hits_piece(piece: Size, other: Size, spot: Spot)

// `steps` says which way each piece was being pulled.
pub data Jam { steps: List<Step>, cause: Cause }

pub data Motion { steps: List<Step>, offsets: List<Offset> }

// Whether `steps` moves the driver by `step`, and tears no joint that holds.
pub spec fn suits_joints(
  page: Page,
  fixings: [Fixing],
  driver: Size,
  step: Step,
  steps: [Step],
) -> Bool {
  steps.size == page.pieces.size
    and fixings.size == page.joints.size
    and driver < steps.size
    and steps[driver] == step
    and every at in 0..fixings.size {
      fixings[at] is :unglued or obeys(steps, page.joints[at].link)
    }
}

// Whether every way of moving the driver by `step` would tear a joint that holds.
pub spec fn tears_a_joint(page: Page, fixings: [Fixing], driver: Size, step: Step) -> Bool {
  every steps: List<Step> { not suits_joints(page, fixings, driver, step, steps) }
}

// Whether `steps` suits the joints, and moves no piece that could have stayed still.
pub spec fn is_forced(
  page: Page,
  fixings: [Fixing],
  driver: Size,
  step: Step,
  steps: [Step],
) -> Bool {
  suits_joints(page, fixings, driver, step, steps) and every other: List<Step> {
    if suits_joints(page, fixings, driver, step, other) { is_part_of(steps, other) }
  }
}

// Whether `steps` is how a pull on the driver reaches both pieces of the joint `at`, along other
// joints that hold, and then that joint holds too and demands the opposite.
spec fn is_fought_over(
  page: Page,
  fixings: [Fixing],
  driver: Size,
  step: Step,
  steps: [Step],
  at: Size,
) -> Bool {
  steps.size == page.pieces.size
    and fixings.size == page.joints.size
    and driver < steps.size
    and steps[driver] == step
    and at < fixings.size
    and fixings[at] is not :unglued
    and is_torn(steps, page.joints[at].link)
    and every other: List<Step> {
      if other.size == steps.size and other[driver] == step and every k in 0..fixings.size {
        fixings[k] is :unglued
          or not carries(steps, page.joints[k].link)
          or obeys(other, page.joints[k].link)
      } {
        is_part_of(steps, other)
      }
    }
}

pub spec fn covers(piece: Piece, offset: Offset, spot: Spot) -> Bool {
  any part in piece.parts { piece.spot_of(part, offset) == spot }
}

pub spec fn is_off_obstacles(page: Page, piece: Piece, offset: Offset) -> Bool {
  every part in piece.parts {
    not page.terrain_at(piece.spot_of(part, offset)).stops_pieces
  }
}

pub spec fn are_apart(piece: Piece, offset: Offset, other: Piece, other_offset: Offset) -> Bool {
  every part in piece.parts {
    every other_part in other.parts {
      piece.spot_of(part, offset) != other.spot_of(other_part, other_offset)
    }
  }
}

// Whether every piece is in its slot, and clear of the walls, the pivots and the other pieces.
pub spec fn is_clear(page: Page, offsets: [Offset]) -> Bool {
  offsets.size == page.pieces.size and every i in 0..offsets.size {
    page.pieces[i].min_offset <= offsets[i] <= page.pieces[i].max_offset
      and is_off_obstacles(page, page.pieces[i], offsets[i])
      and every j in 0..offsets.size {
        i == j or are_apart(page.pieces[i], offsets[i], page.pieces[j], offsets[j])
      }
  }
}

// Whether no part of one piece ends where a part of the other began, while that one ends where it
// began. As pieces move one step at most, that's the only way for them to pass through each other.
spec fn do_not_swap(piece: Piece, travel: Travel, other: Piece, other_travel: Travel) -> Bool {
  every part in piece.parts {
    every other_part in other.parts {
      piece.spot_of(part, travel.to) != other.spot_of(other_part, other_travel.from)
        or other.spot_of(other_part, other_travel.to) != piece.spot_of(part, travel.from)
    }
  }
}

// Whether no piece that moves passes through another one, on either side of the page.
pub spec fn passes_through_nothing(page: Page, before: [Offset], after: [Offset]) -> Bool {
  before.size == page.pieces.size and after.size == page.pieces.size and every i in 0..after.size {
    after[i] == before[i] or every j in 0..after.size {
      i == j
        or do_not_swap(
          page.pieces[i],
          Travel { from: before[i], to: after[i] },
          page.pieces[j],
          Travel { from: before[j], to: after[j] },
        )
    }
  }
}

// Whether a part of `piece` arrives at `spot` together with a part of `other`, or by swapping
// places with one.
spec fn meet_at(
  spot: Spot,
  piece: Piece,
  travel: Travel,
  other: Piece,
  other_travel: Travel,
) -> Bool {
  any part in piece.parts {
    piece.spot_of(part, travel.to) == spot and any other_part in other.parts {
      other.spot_of(other_part, other_travel.to) == spot
        or (other.spot_of(other_part, other_travel.from) == spot
          and other.spot_of(other_part, other_travel.to) == piece.spot_of(part, travel.from))
    }
  }
}

// Whether moving the pieces from `before` to `after` really runs into what `cause` says.
spec fn is_in_the_way(page: Page, before: [Offset], after: [Offset], cause: Cause) -> Bool {
  before.size == page.pieces.size and after.size == page.pieces.size and match cause {
    :hits_page(i, spot) => i < after.size
      and after[i] != before[i]
      and covers(page.pieces[i], after[i], spot)
      and page.terrain_at(spot).stops_pieces
    :hits_piece(i, j, spot) => i < after.size
      and j < after.size
      and i != j
      and after[i] != before[i]
      and meet_at(
        spot,
        page.pieces[i],
        Travel { from: before[i], to: after[i] },
        page.pieces[j],
        Travel { from: before[j], to: after[j] },
      )
    :pulled_both_ways(_) | :end_of_slot(_) => false
  }
}

// Whether the jam gives a true reason why `driver` can't move by `step`.
pub spec fn is_real(
  jam: Jam,
  page: Page,
  offsets: [Offset],
  fixings: [Fixing],
  driver: Size,
  step: Step,
) -> Bool {
  if jam.cause is :pulled_both_ways(at) {
    return is_fought_over(page, fixings, driver, step, jam.steps, at)
      and tears_a_joint(page, fixings, driver, step)
  }

  if not is_forced(page, fixings, driver, step, jam.steps) or offsets.size != jam.steps.size {
    return false
  }

  if jam.cause is :end_of_slot(i) {
    return i < offsets.size
      and not (page.pieces[i].min_offset
        <= Int(offsets[i]) + jam.steps[i]
        <= page.pieces[i].max_offset)
  }

  any after: List<Offset> {
    is_moved_by(offsets, jam.steps, after) and is_in_the_way(page, offsets, after, jam.cause)
  }
}

pub spec fn is_moved_by(before: [Offset], steps: [Step], after: [Offset]) -> Bool {
  after.size == before.size
    and steps.size == before.size
    and every i in 0..before.size { after[i] == Int(before[i]) + steps[i] }
}

// Returns the way that each piece is pulled when `driver` moves by `step`.
fn follow_joints(page: Page, fixings: [Fixing], driver: Size, step: Step) -> List<Step> {
  require fixings.size == page.joints.size and driver < page.pieces.size and step != 0
  claim if succeeds { is_forced(page, fixings, driver, step, result) }
  claim if fails Jam(jam) {
    jam.cause is :pulled_both_ways(at)
      and is_fought_over(page, fixings, driver, step, jam.steps, at)
      and tears_a_joint(page, fixings, driver, step)
  }

  var holding = List<Size>(), links = List<Link>()
  for at, joint in page.joints {
    invariant holding.size == links.size
    invariant every k in 0..links.size {
      holding[k] < at
        and fixings[holding[k]] is not :unglued
        and links[k] == page.joints[holding[k]].link
    }

    invariant every k in 0..at { fixings[k] is :unglued or links.has(page.joints[k].link) }

    if fixings[at] is :unglued { continue }
    holding.push(at)
    links.push(joint.link)
  }

  spread = linkage.spread(page.pieces.size, links, driver, step)
  if spread.conflict is some(at) {
    fail Jam { steps: spread.steps, cause: :pulled_both_ways(holding[at]) }
  }

  spread.steps
}

// The opposite pull is this one's mirror image, so the two suit the same joints.
proof fn tears_either_way(page: Page, fixings: [Fixing], driver: Size, step: Step) {
  claim if tears_a_joint(page, fixings, driver, step) {
    tears_a_joint(page, fixings, driver, -step)
  }

  prove every steps: List<Step> {
    if suits_joints(page, fixings, driver, -step, steps) {
      suits_joints(page, fixings, driver, step, steps.map(each => -each))
    }
  }
}

// Whether this piece is in a mechanism whose joints make a loop that fights itself.
pub fn fights_itself(page: Page, fixings: [Fixing], piece: Size) -> Bool {
  require fixings.size == page.joints.size and piece < page.pieces.size
  claim result == tears_a_joint(page, fixings, piece, 1)
  claim result == tears_a_joint(page, fixings, piece, -1)

  proof tears_either_way(page, fixings, piece, 1)
  proof tears_either_way(page, fixings, piece, -1)
  _ = follow_joints(page, fixings, piece, 1) catch _ { return true }
  false
}

// Returns where this piece would run into a wall, a pivot or the edge of the page.
fn find_obstacle(page: Page, piece: Piece, offset: Offset) -> Spot? {
  claim if result is some(spot) {
    covers(piece, offset, spot) and page.terrain_at(spot).stops_pieces
  } else {
    is_off_obstacles(page, piece, offset)
  }

  for part in piece.parts {
    spot = piece.spot_of(part, offset)
    if page.terrain_at(spot).stops_pieces { return spot }
  }

  none
}

// A piece's offset before and after a pull.
data Travel { from: Offset, to: Offset }

// Returns where two pieces would meet. Two parts that would swap places meet too.
fn find_crash(piece: Piece, travel: Travel, other: Piece, other_travel: Travel) -> Spot? {
  claim if result is some(spot) {
    meet_at(spot, piece, travel, other, other_travel)
  } else {
    are_apart(piece, travel.to, other, other_travel.to)
      and do_not_swap(piece, travel, other, other_travel)
  }

  for part in piece.parts {
    target = piece.spot_of(part, travel.to)
    for other_part in other.parts {
      other_target = other.spot_of(other_part, other_travel.to)
      is_swap = target == other.spot_of(other_part, other_travel.from)
        and other_target == piece.spot_of(part, travel.from)
      if target == other_target or is_swap { return target }
    }
  }

  none
}

// Returns the first thing that's in the way of moving the pieces from `before` to `after`.
fn find_block(page: Page, before: [Offset], after: [Offset]) -> Cause? {
  require before.size == page.pieces.size and after.size == page.pieces.size
  claim if result is some(cause) { is_in_the_way(page, before, after, cause) }
  claim if result is none { passes_through_nothing(page, before, after) }
  claim if result is none {
    every i in 0..after.size {
      after[i] == before[i]
        or is_off_obstacles(page, page.pieces[i], after[i]) and every j in 0..after.size {
          i == j or are_apart(page.pieces[i], after[i], page.pieces[j], after[j])
        }
    }
  }

  for i, piece in page.pieces {
    if after[i] == before[i] { continue }
    if find_obstacle(page, piece, after[i]) is some(spot) { return :hits_page(i, spot) }

    travel = Travel { from: before[i], to: after[i] }
    for j, other in page.pieces {
      if j == i { continue }
      crash = find_crash(piece, travel, other, Travel { from: before[j], to: after[j] })
      if crash is some(spot) { return :hits_piece(i, j, spot) }
    }
  }

  none
}

// Returns where every piece ends up when `driver` moves by `step`, or fails with a Jam.
pub fn slide(page: Page, offsets: [Offset], fixings: [Fixing], driver: Size, step: Step) -> Motion {
  require offsets.size == page.pieces.size and fixings.size == page.joints.size
  require driver < page.pieces.size and step != 0
  claim if succeeds {
    is_forced(page, fixings, driver, step, result.steps)
      and is_moved_by(offsets, result.steps, result.offsets)
      and passes_through_nothing(page, offsets, result.offsets)
  }

  claim if succeeds and is_clear(page, offsets) { is_clear(page, result.offsets) }
  claim if fails Jam(jam) { is_real(jam, page, offsets, fixings, driver, step) }

  steps = follow_joints(page, fixings, driver, step)
  var moved = List<Offset>()
  for i, piece in page.pieces {
    offset = Int(offsets[i]) + steps[i]
    if not (piece.min_offset <= offset <= piece.max_offset) {
      fail Jam { steps, cause: :end_of_slot(i) }
    }

    moved.push(offset)
  }

  if find_block(page, offsets, moved) is some(cause) { fail Jam { steps, cause } }
  Motion { steps, offsets: moved }
}

// Whether the pieces may rest at these offsets.
pub fn is_laid_out(page: Page, offsets: [Offset]) -> Bool {
  require offsets.size == page.pieces.size
  claim result == is_clear(page, offsets)

  for i, piece in page.pieces {
    if not (piece.min_offset <= offsets[i] <= piece.max_offset) { return false }
    if find_obstacle(page, piece, offsets[i]) is not none { return false }

    still = Travel { from: offsets[i], to: offsets[i] }
    for j, other in page.pieces {
      other_still = Travel { from: offsets[j], to: offsets[j] }
      if j != i and find_crash(piece, still, other, other_still) is not none { return false }
    }
  }

  true
}
