// Finds the shortest way to a page's goal, by a breadth-first search.
import ./board { Action, Board, Deed, Pose }
import ./page { Direction, Spot }

pub const all_actions: List<Action> = Direction.all.map(direction => Action.walk(direction))
  + Direction.all.map(direction => Action.pull(direction))
  + [:crawl, :reglue]

// An action, where the worm stands to take it, and what comes of it.
pub data Move { from: Spot, action: Action, deed: Deed }

data Visit { board: Board, came_by: (Size, Move)? }

fn moves_to(visits: [Visit], last: Size) -> List<Move> {
  var moves = List<Move>(), at = last
  while visits[at].came_by is some((previous, move)) {
    moves.push(move)
    at = previous
  }

  moves.reversed()
}

// Returns none if the goal can't be reached.
pub fn solve(start: Board) -> List<Move>? {
  var visits: List<Visit> = [Visit { board: start, came_by: none }]
  var seen = Set<Pose>(), at: Size = 0
  seen.add(start.pose)
  while at < visits.size {
    if visits[at].board.is_finished() { return moves_to(visits, at) }

    for action in all_actions {
      var next = copy visits[at].board
      from = next.pose.worm
      deed = next.act(action) catch _ { continue }
      if seen.has(next.pose) { continue }

      seen.add(next.pose)
      move = Move { from, action, deed }
      visits.push(Visit { board: next, came_by: (at, move) })
    }

    at += 1
  }

  none
}

// Returns the first move on the shortest way that's more than a plain step, or none if the worm can
// simply walk to the goal.
pub fn hint(board: Board) -> Move? {
  // book.tests shows that the goal can be reached from every position in the book.
  moves = solve(board) else panic("the worm is stuck")
  moves.first_where(move => move.deed is not :walked)
}
