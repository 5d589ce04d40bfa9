// A position on a page, with the way that led to it. A Trail can only be made by playing, and the
// claim on it says so.
import ./board { Action, Board, Deed, Refusal, attempt }
import ./page { Page }

// Something that can be undone.
pub type Turn = act(Action) | restart

pub type Trail {
  pub readonly board: Board,
  // The moves since the page was last as found.
  pub readonly moves: Size,
  // The last turn, and the trail before it. The screen copies the game for each key, so the past is
  // shared to keep that quick however long it is.
  pub readonly came_by: (Turn, Frozen<Trail>)?,
}
  // The same holds of the earlier trail, and so of every position that undo can go back to.
  claim match @came_by {
    none => @board.is_as_found() and @moves == 0
    some((:restart, before)) =>
      @board.page == before.board.page and @board.is_as_found() and @moves == 0
    some((:act(action), before)) => attempt(before.board, action) is (board, :did(_))
      and identical(board, @board)
      and @moves == before.moves + if action is :hurry { 25 } else { 1 }
  }

pub fn Trail.new(take page: Page) -> Trail {
  claim result.board.page == old page and not result.can_undo()

  Trail { board: Board.new(page), moves: 0, came_by: none }
}

pub fn Trail.can_undo(self) -> Bool { @came_by is not none }

// Whether this trail is `before` and then this one turn.
pub spec fn Trail.follows(self, before: Trail, turn: Turn) -> Bool {
  @came_by is some((last, earlier)) and last == turn and identical(earlier.value, before)
}

// Does what's asked, or fails with a Refusal.
pub fn Trail.act(edit self, action: Action) -> Deed {
  claim if fails { identical(self, old self) } else { @follows(old self, :act(action)) }

  var board = copy @board
  deed = board.act(action)
  self = Trail { board, moves: @moves + action.cost(), came_by: (:act(action), Frozen.of(self)) }
  deed
}

// Puts the page back as it was found. This can be undone too.
pub fn Trail.restart(edit self) {
  claim @follows(old self, :restart)

  self = Trail { board: Board.sharing(@board.page), moves: 0, came_by: (:restart, Frozen.of(self)) }
}

// Whether this trail is `later` without its last turn, or is `later` itself if that had none.
pub spec fn Trail.is_undone_from(self, later: Trail) -> Bool {
  if later.came_by is some((turn, _)) { later.follows(self, turn) } else { identical(self, later) }
}

// Returns false if there's nothing to undo.
pub fn Trail.undo(edit self) -> Bool {
  claim @is_undone_from(old self) and result == (old self).can_undo()

  (_, before) = @came_by else return false
  self = copy before.value
  true
}

pub spec fn Trail.history(self) -> [Turn] {
  (turn, before) = @came_by else return []
  before.history() + [turn]
}

// Returns all that can be undone, oldest first.
pub fn Trail.turns(self) -> List<Turn> {
  claim result == @history()

  var turns = List<Turn>(), link = copy @came_by
  while link is some((turn, before)) {
    invariant @history()
      == (if link is some((last, rest)) { rest.history() + [last] } else { [] }) + turns.reversed()

    turns.push(turn)
    link = copy before.came_by
  }

  turns.reversed()
}

// Returns this trail as it was after its first `count` turns.
spec fn Trail.after_turns(self, count: Int) -> Trail {
  if @came_by is some((_, before)) and @history().size > count {
    before.after_turns(count)
  } else {
    self
  }
}

proof fn begins_as_found(trail: Trail) {
  claim trail.after_turns(0).came_by is none and trail.after_turns(0).board.page == trail.board.page

  if trail.came_by is some((_, before)) { begins_as_found(before.value) }
}

proof fn goes_by_history(trail: Trail, at: Int) {
  require 0 <= at < trail.history().size
  claim trail.after_turns(at + 1).follows(trail.after_turns(at), trail.history()[at])

  if trail.came_by is some((_, before)) and at < before.history().size {
    goes_by_history(before.value, at)
  }
}

// Plays these turns on the page as it's found. Returns none if one of them is refused.
pub fn Trail.replay(take page: Page, turns: [Turn]) -> Trail? {
  claim if result is some(trail) { trail.board.page == old page }

  // The turns of any trail give back just that trail.
  claim every played: Trail {
    if played.board.page == old page and played.history() == turns { result == played }
  }

  var trail = Trail.new(page)
  prove every played: Trail {
    if played.board.page == old page { trail == played.after_turns(0) }
  } by {
    begins_as_found(played)
  }

  for at, turn in turns {
    invariant trail.board.page == old page
    invariant every played: Trail {
      if played.board.page == old page and played.history() == turns {
        trail == played.after_turns(at)
      }
    }

    prove every played: Trail {
      if played.history() == turns {
        played.after_turns(at + 1).follows(played.after_turns(at), turn)
      }
    } by {
      goes_by_history(played, at)
    }

    match turn {
      :act(action) => _ = trail.act(action) catch _ { return none }
      :restart => trail.restart()
    }
  }

  trail
}
