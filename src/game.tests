// Returns a game that has this board open, with nothing to tell.
pub fn showing(take board: Board) -> Game { Game { page_number: 1, board } }
