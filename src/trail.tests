import ./book

// Returns a trail that starts at this board, as if the page had been found that way.
pub fn starting_at(take board: Board) -> Trail { Trail { board, moves: 0, came_by: none } }

test "a very long trail can be copied, undone and dropped" {
  set_time_limit(120s)
  var trail = Trail.new(book.pages[0])
  for at in 0..200_000 {
    _ = trail.act(:walk(if at % 2 == 0 { :right } else { :left }))
  }

  var shorter = copy trail
  expect shorter.undo() and shorter.moves == 199_999 and trail.moves == 200_000
}

test "hurrying back counts as 25 moves, and one undo takes it all back" {
  var trail = Trail.new(book.pages[0])
  _ = trail.act(:walk(:right))
  before = copy trail
  expect trail.act(:hurry) == :hurried and trail.moves == 26
  expect trail.undo() and trail == before
}
