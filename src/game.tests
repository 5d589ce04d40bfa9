import ./page { Offset, Page, Part, Spot }
import ./playing { all_actions, played, reachable }

// Returns a game that has this page of a new book open.
pub fn new_at(page_number: PageNumber) -> Game {
  var game = Game.at_cover(Bookmark.new())
  game.turn_to(page_number)
  game
}

// Returns a game that has this board of the book open, with nothing to tell.
pub fn showing(take board: Board) -> Game {
  at = book.pages.find_where(page => page.title == board.page.title) else panic("no such page")
  Game { bookmark: bookmark.with_trail(at + 1, trail.starting_at(board)) }
}

// Returns the board before, and the game after, each push or pull that slides or jams on this page.
// Those that differ only in where the glue is count as one.
pub fn every_tug(page: Page) -> List<(Board, Game)> {
  var tugs = List<(Board, Game)>(), seen = Set<(List<Offset>, Spot, Outcome)>()
  for board in reachable(page) {
    for action in all_actions {
      (_, outcome) = attempt(board, action)
      if outcome is not :did(:slid(_, _)) | :refused(:jammed(_, _)) { continue }
      key = (board.pose.offsets, board.pose.worm, outcome)
      if seen.has(key) { continue }
      seen.add(key)

      var game = showing(board)
      game.act(action)
      tugs.push((board, game))
    }
  }

  tugs
}

// On the last page, this cell of the back has a loose flap, and no tab beside it.
const on_flap = Spot { side: :back, x: 5, y: 2 }

test "Space prefers a hole, then a joint, then a tab" {
  var page = copy book.pages[7]
  page.start = on_flap
  page.pieces[0].parts.push(Part { kind: :tab, side: :back, x: 5, y: 3 })
  page.terrain[(9 + 2) * 13 + 5] = :hole
  expect nearest_action(Board.new(page)) == :crawl
  page.terrain[(9 + 2) * 13 + 5] = :paper
  expect nearest_action(Board.new(page)) == :reglue
  page.joints[1].starts_as = :firm
  expect nearest_action(Board.new(page)) == :pull(:up)
}

test "Space doesn't offer to pull a tab across its slot" {
  expect nearest_action(played(1, "ddww")) is none
}
