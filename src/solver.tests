import ./book
import ./page { Page }
import ./playing { played }

test "the way is as short as it can be" {
  moves = solve(played(1, "ddwwwdsssdwwddddddss")) else panic("there's no way")
  expect moves.map(move => move.action) == [:walk(:right), :walk(:right)]
}

test "there's no way across the moat without its pivot" {
  expect solve(Board.new(Page { ..book.pages[0], joints: [] })) is none
}

test "a hint skips the walking" {
  expect hint(played(1, "")) is some(move) and move.deed is :slid(0, [1, -1])
  expect hint(played(2, ""))?.from == Spot { side: :front, x: 1, y: 2 }
  expect hint(played(1, "ddwwwdsss")) is none
}
