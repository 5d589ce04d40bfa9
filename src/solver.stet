// Finds the shortest way to a page's goal, and where there's none, by breadth-first searches.
import ./board { Action, Board, Deed, Pose }
import ./page { Arrangement, Direction, Page, Spot }

// Every action but hurrying back, which is no part of a hint or of the fewest possible. Each is one
// move, and book.tests shows that each can be taken back by another.
pub const plain_actions: List<Action> = Direction.all.map(direction => Action.walk(direction))
  + Direction.all.map(direction => Action.pull(direction))
  + [:crawl, :reglue]

// An action, where the worm stands to take it, and what comes of it.
pub data Move { from: Spot, action: Action, deed: Deed }

data Visit { board: Board, came_by: (Size, Move)? }

fn moves_to(visits: [Visit], last: Size) -> List<Move> {
  var moves = List<Move>(), at = last
  while visits[at].came_by is some((previous, move)) {
    moves.push(move)
    at = previous
  }

  moves.reversed()
}

// Returns none if the goal can't be reached.
pub fn solve(start: Board) -> List<Move>? {
  var visits: List<Visit> = [Visit { board: start, came_by: none }]
  var seen = Set<Pose>(), at: Size = 0
  seen.add(start.pose)
  while at < visits.size {
    if visits[at].board.is_finished() { return moves_to(visits, at) }

    for action in plain_actions {
      var next = copy visits[at].board
      from = next.pose.worm
      deed = next.act(action) catch _ { continue }
      if seen.has(next.pose) { continue }

      seen.add(next.pose)
      move = Move { from, action, deed }
      visits.push(Visit { board: next, came_by: (at, move) })
    }

    at += 1
  }

  none
}

// Returns the first move on the shortest way that's more than a plain step, or none if the worm can
// simply walk to the goal.
pub fn hint(board: Board) -> Move? {
  // book.tests shows that the goal can be reached from every position in the book.
  moves = solve(board) else panic("the worm is stuck")
  moves.first_where(move => move.deed is not :walked)
}

// Returns every position that plain actions lead to from this one. They all lead to each other too.
fn region_of(start: Board) -> List<Board> {
  var boards: List<Board> = [start], seen = Set.of([start.pose]), at: Size = 0
  while at < boards.size {
    for action in plain_actions {
      var next = copy boards[at]
      _ = next.act(action) catch _ { continue }
      if seen.has(next.pose) { continue }

      seen.add(next.pose)
      boards.push(next)
    }

    at += 1
  }

  boards
}

// Returns the page with every dead end that a player could hurry into. This is far too slow to do
// at a key, or for each hurry in a bookmark.
pub fn with_dead_ends(page: Page) -> Page {
  var landings: List<Board> = [Board.new(page)], dead_ends = List<Arrangement>()
  var can_finish_from = Map<Pose, Bool>(), tried = Set.of([landings[0].pose])
  while landings.pop() is some(landing) {
    if not can_finish_from.has(landing.pose) {
      region = region_of(landing)
      has_goal = region.any(board => board.is_finished())
      for board in region {
        if board.pose.worm == page.start { can_finish_from[board.pose] = has_goal }
        if not has_goal { continue }

        var next = copy board
        _ = next.act(:hurry) catch _ { continue }
        if tried.has(next.pose) { continue }
        tried.add(next.pose)
        landings.push(next)
      }
    }

    if can_finish_from.get(landing.pose) == false { dead_ends.push(landing.pose.arrangement()) }
  }

  Page { ..page, dead_ends }
}
