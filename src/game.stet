// A reading of the book: which page is open, and what last happened on it.
import ./board { Action, Board, Deed, Outcome, Refusal, attempt }
import ./book { PageNumber }
import ./bookmark { Bookmark }
import ./linkage { Step }
import ./page { Direction }
import ./solver { Move }
import ./trail { Trail }

// In thirds of a step.
pub type Lag = Int where 0 <= it <= 2

// What the screen has to tell the player.
pub type News =
  | story
  | did(Deed)
  | refused(Refusal)
  | undid
  | nothing_to_undo
  | restarted
  | hint(Move?)

pub type Stage = cover | reading | help | ending

// What the player sees, and what takes the keys.
pub type Screen = question | contents(chosen: PageNumber) | page | help | cover | ending

pub type Game {
  pub readonly stage: Stage = :reading,
  // While the contents is up, in front of the stage, this is the page that's chosen in it.
  pub readonly chosen: PageNumber? = none,
  // Whether the question "Do you want to quit?" is up, in front of both.
  pub readonly is_asking_to_quit: Bool = false,
  pub readonly bookmark: Bookmark,
  pub readonly news: News = :story,
  // How much of the last slide is still to be shown. The board is already at its end.
  pub readonly lag: Lag = 0,
}
  // News of a gluing is never left up once that joint has come apart.
  claim if @news is :did(:glued(joint)) {
    @bookmark.current().trail.board.pose.fixings.get(joint) == :glued
  }

pub fn Game.at_cover(take bookmark: Bookmark) -> Game {
  claim identical(result.bookmark, old bookmark) and result.stage is :cover

  Game { bookmark, stage: :cover }
}

pub fn Game.page_number(self) -> PageNumber { @bookmark.page_number }
pub fn Game.trail(self) -> read Trail { @bookmark.current().trail }
pub fn Game.board(self) -> read Board { @trail().board }
pub fn Game.is_on_last_page(self) -> Bool { @page_number() == book.pages.size }

pub fn Game.screen_in_front(self) -> Screen {
  if @is_asking_to_quit { return :question }
  if @chosen is some(chosen) { return :contents(chosen) }
  match @stage {
    :cover => :cover
    :reading => :page
    :help => :help
    :ending => :ending
  }
}

// Returns the news that tells of this outcome. It's for claims and tests, which check Game.act by
// it.
pub table news_of(outcome: Outcome) -> News {
  :did(deed)        => :did(deed)
  :refused(refusal) => :refused(refusal)
}

// Whether this game has the same position as `before`, undo would go back through the same ones,
// and no best or other page differs. The screen, its news and the way that the worm faces may
// differ.
spec fn Game.has_same_progress_as(self, before: Game) -> Bool {
  @bookmark.is_played_on_from(before.bookmark) and identical(@trail(), before.trail())
}

// Whether this game is what comes of taking the action in `before`.
spec fn Game.comes_from(self, before: Game, action: Action) -> Bool {
  (board, outcome) = attempt(before.board(), action)

  // The player is told what the rules reported. Only a plain step or a crawl goes without saying.
  is_told = if outcome is :did(:walked | :crawled) {
    @news is :story | :hint(_)
  } else {
    identical(@news, news_of(outcome))
  }

  // A refusal changes nothing on the page, and anything else can be undone.
  can_go_back = if @news is :refused(_) {
    @has_same_progress_as(before)
  } else {
    @trail().follows(before.trail(), :act(action))
  }

  identical(@board(), board) and is_told and can_go_back
}

pub fn Game.act(edit self, action: Action) {
  claim @comes_from(old self, action)
  claim @bookmark.is_played_on_from(old @bookmark) and @stage == old @stage

  deed = @bookmark.act(action) catch refusal {
    @news = :refused(refusal)
    return
  }

  if deed is :slid(_, _) { @lag = 2 }

  // A hint stays up while the worm walks to it.
  if deed is :walked and @news is :hint(_) and not @board().is_finished() { return }
  @news = if deed is :walked | :crawled { :story } else { :did(deed) }
}

pub fn Game.undo(edit self) {
  claim @bookmark.is_played_on_from(old @bookmark)
  claim @trail().is_undone_from((old self).trail())

  @news = if @bookmark.undo() { :undid } else { :nothing_to_undo }
}

// Puts the page back as it was found. This can be undone too.
pub fn Game.restart(edit self) {
  claim @bookmark.is_played_on_from(old @bookmark) and @board().is_as_found()
  claim @trail().follows((old self).trail(), :restart)

  @bookmark.restart()
  @news = :restarted
}

pub fn Game.advance_slide(edit self) {
  claim @has_same_progress_as(old self)

  if @lag > 0 { @lag -= 1 }
}

pub fn Game.open_help(edit self) {
  claim @has_same_progress_as(old self)

  @stage = :help
}

// Shows the current page, with whatever news it had.
pub fn Game.leave_cover_or_help(edit self) {
  claim @has_same_progress_as(old self)

  @stage = :reading
}

// Opens a page as it was left, with its story.
pub fn Game.turn_to(edit self, page_number: PageNumber) {
  claim @page_number() == page_number and identical(@bookmark.pages, old @bookmark.pages)
  claim @stage is :reading and @news is :story and @chosen is none

  (@stage, @chosen, @news, @lag) = (:reading, none, :story, 0)
  @bookmark.turn_to(page_number)
}

// Whether this game is `before` in all but the contents.
pub spec fn Game.is_same_but_for_contents(self, before: Game) -> Bool {
  identical(self, Game { ..before, chosen: @chosen })
}

pub fn Game.open_contents(edit self) { @chosen = @page_number() }
pub fn Game.close_contents(edit self) { @chosen = none }

// Chooses the page below in the contents, or with -1 the one above. It stops at the ends.
pub fn Game.choose(edit self, step: Step) {
  if @chosen is some(number) and PageNumber.of(number + step) is some(next) { @chosen = next }
}

// Whether this game is `before` in all but the question: the same stage, position, news and past.
pub spec fn Game.is_same_but_for_question(self, before: Game) -> Bool {
  identical(self, Game { ..before, is_asking_to_quit: @is_asking_to_quit })
}

pub fn Game.ask_to_quit(edit self) { @is_asking_to_quit = true }
pub fn Game.stay(edit self) { @is_asking_to_quit = false }

pub fn Game.ask_for_hint(edit self) {
  claim @has_same_progress_as(old self)

  @news = :hint(solver.hint(@board()))
}

// Returns the one thing that the worm would do here if it were just told to get on with it.
pub fn nearest_action(board: Board) -> Action? {
  if board.page.terrain_at(board.pose.worm) is :hole { return :crawl }
  if board.loose_joint_underfoot() is not none { return :reglue }
  direction = try Direction.all.first_where(direction => can_pull(board, direction))
  :pull(direction)
}

fn can_pull(board: Board, direction: Direction) -> Bool {
  board.tab_toward(direction.opposite) is some(piece)
    and board.page.pieces[piece].axis == direction.axis
}

pub fn Game.do_nearest_action(edit self) {
  // The goal, and nothing else, leads to the next page or ends the book.
  claim if (old self).board().pose.worm != (old self).board().page.goal {
    @bookmark.is_played_on_from(old @bookmark) and @stage == old @stage
  } else {
    @bookmark.is_finished_from(old @bookmark)
      and @stage == if (old self).page_number() < book.pages.size { :reading } else { :ending }
  }

  // Anywhere else, it's an action like any other.
  claim if (old self).board().pose.worm != (old self).board().page.goal {
    if nearest_action((old self).board()) is some(action) {
      @comes_from(old self, action)
    } else {
      @has_same_progress_as(old self)
    }
  }

  if @board().is_finished() { return @finish_page() }
  if nearest_action(@board()) is some(action) { @act(action) } else { @news = :refused(:no_tab) }
}

fn Game.finish_page(edit self) {
  @stage = if @is_on_last_page() { :ending } else { :reading }
  (@news, @lag) = (:story, 0)
  @bookmark.finish()
}
