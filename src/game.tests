// Returns a game that has this board of the book open, with nothing to tell.
pub fn showing(take board: Board) -> Game {
  at = book.pages.find_where(page => page.title == board.page.title) else panic("no such page")
  Game { page_number: at + 1, board }
}
