// A reading of the book: which page is open, and what last happened on it.
import ./board { Action, Board, Deed, Refusal }
import ./book
import ./page { Direction }

pub type PageNumber = Int where 1 <= it <= book.pages.size

// What the screen has to tell the player.
pub type News = story | did(Deed) | refused(Refusal)

pub type Game {
  pub readonly page_number: PageNumber,
  pub readonly board: Board,
  pub readonly news: News = :story,
  pub readonly facing: Direction = :right,
}

pub fn Game.new(page_number: PageNumber) -> Game {
  Game { page_number, board: Board.new(book.pages[page_number - 1]) }
}

pub fn Game.act(edit self, action: Action) {
  if action is :walk(direction) { @facing = direction }
  deed = @board.act(action) catch refusal {
    @news = :refused(refusal)
    return
  }

  @news = if deed is :walked | :crawled { :story } else { :did(deed) }
}

// Returns the one thing that the worm would do here if it were just told to get on with it.
pub fn Game.nearest_action(self) -> Action? {
  if @board.page.terrain_at(@board.pose.worm) is :hole { return :crawl }
  if @board.loose_joint_underfoot() is not none { return :reglue }
  direction = try Direction.all.first_where(direction => @can_pull(direction))
  :pull(direction)
}

fn Game.can_pull(self, direction: Direction) -> Bool {
  @board.tab_toward(direction.opposite) is some(piece)
    and @board.page.pieces[piece].axis == direction.axis
}

pub fn Game.do_nearest_action(edit self) {
  if @board.is_finished() { return @turn_page() }
  if @nearest_action() is some(action) { @act(action) } else { @news = :refused(:no_tab) }
}

fn Game.turn_page(edit self) {
  if PageNumber.of(@page_number + 1) is some(next) { self = Game.new(next) }
}
