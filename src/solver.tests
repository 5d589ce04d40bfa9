import ./book
import ./page { Page }
import ./playing { played, reachable }
import /test/routes { to_tab }

test "the way is as short as it can be" {
  moves = solve(played(1, "{to_tab}sssdwwddddddss")) else panic("there's no way")
  expect moves.map(move => move.action) == [:walk(:right), :walk(:right)]
}

test "there's no way across the moat without its pivot" {
  expect solve(Board.new(Page { ..book.pages[0], joints: [] })) is none
}

test "a hint skips the walking" {
  expect hint(played(1, "")) is some(move) and move.deed is :slid(0, [1, -1])
  expect hint(played(2, ""))?.from == Spot { side: :front, x: 1, y: 2 }
  expect hint(played(1, "{to_tab}sss")) is none
}

// Returns the fewest plain actions that reach the goal from each of these positions. Unlike
// `solve`, it spreads outward from the goal, which works because book.tests shows that each of them
// can be taken back.
pub fn distances_to_goal(boards: [Board]) -> Map<Pose, Int> {
  var frontier = boards.filter(board => board.is_finished()), distance = 0
  var distances = Map.of(frontier, board => (board.pose, 0))
  while not frontier.is_empty() {
    distance += 1
    for board in replace(edit frontier, []) {
      for action in plain_actions {
        var next = copy board
        _ = next.act(action) catch _ { continue }
        if distances.has(next.pose) { continue }
        distances[next.pose] = distance
        frontier.push(next)
      }
    }
  }

  distances
}

test "from all over each page, the way can be played, is the shortest, and has the hint on it" {
  set_time_limit(120s)
  boards = reachable(book.pages[each(0..book.pages.size)])
  distances = distances_to_goal(boards)
  for sample in 0..8 {
    start = boards[sample * (boards.size - 1) / 7]
    moves = solve(start) else panic("there's no way")
    expect moves.size == distances.get(start.pose)

    var board = copy start, first_deed: Move? = none
    for move in moves {
      expect board.pose.worm == move.from and board.act(move.action) == move.deed
      if first_deed is none and move.deed != :walked { first_deed = move }
    }

    expect board.is_finished() and hint(start) == first_deed
  }
}
