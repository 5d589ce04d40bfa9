// All that lasts from one run to the next: the current page, and how each page was left.
import ./board { Action, Deed }
import ./book { PageNumber }
import ./page { Direction }
import ./trail { Trail }

pub data Progress { trail: Trail, facing: Direction = :right, best: Int? = none }

pub type Bookmark {
  pub readonly page_number: PageNumber,
  // One for each page of the book, in order.
  pub readonly pages: List<Progress>,
}
  claim @pages.size == book.pages.size
  // Neither a board nor one that undo goes back to is ever from another page.
  claim every at in 0..@pages.size { @pages[at].trail.board.page == book.pages[at] }
  // A best is never below the fewest possible.
  claim every at in 0..@pages.size {
    if @pages[at].best is some(best) { best >= book.fewest_moves[at] }
  }

pub fn is_possible_best(best: Int?, page_number: PageNumber) -> Bool {
  moves = best else return true
  moves >= book.fewest_moves[page_number - 1]
}

pub fn Bookmark.new() -> Bookmark {
  claim every progress in result.pages { not progress.trail.can_undo() and progress.best is none }

  Bookmark { page_number: 1, pages: book.pages.map(page => Progress { trail: Trail.new(page) }) }
}

pub fn Bookmark.of(page_number: PageNumber, take pages: List<Progress>) -> Bookmark {
  proved require pages.size == book.pages.size and every at in 0..pages.size {
    pages[at].trail.board.page == book.pages[at] and is_possible_best(pages[at].best, at + 1)
  }

  Bookmark { page_number, pages }
}

pub fn Bookmark.current(self) -> read Progress { @pages[@page_number - 1] }

// Whether every page but the one that was current in `before` is just as it was then.
pub spec fn Bookmark.keeps_other_pages(self, before: Bookmark) -> Bool {
  every at in 0..@pages.size {
    at == before.page_number - 1 or identical(@pages[at], before.pages[at])
  }
}

// Whether this has the same page open as `before`, and differs at most in where play stands there.
pub spec fn Bookmark.is_played_on_from(self, before: Bookmark) -> Bool {
  @page_number == before.page_number
    and @keeps_other_pages(before)
    and @current().best == before.current().best
}

pub fn Bookmark.turn_to(edit self, page_number: PageNumber) {
  claim @page_number == page_number and identical(@pages, old @pages)

  @page_number = page_number
}

// Does what's asked on the current page, or fails with a Refusal.
pub fn Bookmark.act(edit self, action: Action) -> Deed {
  claim @is_played_on_from(old self)

  edit progress = @pages[@page_number - 1]
  if action is :walk(direction) { progress.facing = direction }
  progress.trail.act(action)
}

// Returns false if there's nothing to undo on the current page.
pub fn Bookmark.undo(edit self) -> Bool {
  claim @is_played_on_from(old self)

  @pages[@page_number - 1].trail.undo()
}

pub fn Bookmark.restart(edit self) {
  claim @is_played_on_from(old self)

  @pages[@page_number - 1].trail.restart()
}

// Whether this is what comes of finishing the current page of `before`.
pub spec fn Bookmark.is_finished_from(self, before: Bookmark) -> Bool {
  left = before.current()
  after = @pages[before.page_number - 1]
  is_best_right = if left.best is some(best) and best < left.trail.moves {
    after.best == best
  } else {
    after.best == left.trail.moves
  }

  is_best_right
    and after.trail.board.is_as_found()
    and after.trail.moves == 0
    and not after.trail.can_undo()
    and @keeps_other_pages(before)
    and @page_number
      == if before.page_number < book.pages.size { before.page_number + 1 } else { 1 }
}

// Records the count, puts the page back as it was found, and goes on to the next. After the last
// page, that's the first.
pub fn Bookmark.finish(edit self) {
  require @current().trail.board.is_finished()
  claim @is_finished_from(old self)

  moves = @current().trail.moves

  // solver.tests shows that there's no shorter way than the solver's.
  if not is_possible_best(moves, @page_number) { panic("a page was finished in too few moves") }
  best = min(moves, @current().best else moves)
  @pages[@page_number - 1] = Progress { trail: Trail.new(book.pages[@page_number - 1]), best }
  @page_number = @page_number % book.pages.size + 1
}
