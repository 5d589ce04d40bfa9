// Helpers for the tests of several modules.
import ./board { Action, Board, Pose }
import ./book
import ./page { Page }
import ./solver { plain_actions }

pub const all_actions: List<Action> = plain_actions + [:hurry]

// Walks, pulls and b are the game's own keys, o is for a hole, and g is for glue.
pub table action_of(letter: Char) -> Action {
  'w'  => :walk(:up)
  'a'  => :walk(:left)
  's'  => :walk(:down)
  'd'  => :walk(:right)
  'W'  => :pull(:up)
  'A'  => :pull(:left)
  'S'  => :pull(:down)
  'D'  => :pull(:right)
  'o'  => :crawl
  'g'  => :reglue
  'b'  => :hurry
  else => panic("no such action")
}

// Returns the page with this number after these actions, none of which may be refused.
pub fn played(page_number: Size, letters: Str) -> Board {
  var board = Board.new(book.pages[page_number - 1])
  for letter in letters.chars {
    _ = board.act(action_of(letter)) catch e { panic("{letter} of {letters} was refused: {e}") }
  }

  board
}

// Returns every position that a player can reach on this page.
pub fn reachable(page: Page) -> List<Board> {
  var boards: List<Board> = [Board.new(page)], seen = Set<Pose>(), at = 0
  seen.add(boards[0].pose)
  while at < boards.size {
    for action in all_actions {
      var next = copy boards[at]
      _ = next.act(action) catch _ { continue }
      if seen.has(next.pose) { continue }
      seen.add(next.pose)
      boards.push(next)
    }

    at += 1
  }

  boards
}

// Returns one position that a player can reach on this page for each different `aspect` of its
// pose.
pub fn reachable_by<K: Key + Copy>(page: Page, aspect: fn(Pose) -> K) -> List<Board> {
  var boards = List<Board>(), seen = Set<K>()
  for board in reachable(page) {
    key = aspect(board.pose)
    if seen.has(key) { continue }
    seen.add(key)
    boards.push(board)
  }

  boards
}
