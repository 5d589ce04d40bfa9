// What the screen shows, and what each key does.
import extra/term_ui as ui
import extra/tui { Frame, Key, Mods, Style }
import ./autosave { Saving }
import ./board { Pose }
import ./book { PageNumber }
import ./contents
import ./crane
import ./game { Game }
import ./layout { put_wrapped, screen_columns, screen_rows }
import ./legend
import ./page { Direction }
import ./question
import ./spread

const slide_beat = 45ms
const wing_beat = 120ms

// This runs again after every key or timer, so it changes the game only inside a handler. Returns
// whether it took a key.
pub fn show(edit game: Game, saving: Saving) -> Bool {
  var took_key = false
  ui.intercept_keys(event => {
    took_key = match event {
      // Some terminals send Backspace as Ctrl-H.
      :key(:char('h'), :ctrl) => handle_key(edit game, :backspace, :plain)
      :key(key, mods) => handle_key(edit game, key, mods)
      else => false
    }

    took_key
  })

  if game.lag > 0 and ui.every("slide", slide_beat) { game.advance_slide() }

  // The timer's only job is to make the view run again.
  if game.stage is :ending { _ = ui.every("wings", wing_beat) }
  time = ui.elapsed()
  ui.canvas((edit frame) => draw_screen_in_front(edit frame, game, saving, time))
  took_key
}

table direction_of(key: Key) -> Direction? {
  :up or :char('w') or :char('W')    => :up
  :down or :char('s') or :char('S')  => :down
  :left or :char('a') or :char('A')  => :left
  :right or :char('d') or :char('D') => :right
  else                               => none
}

// Whether the key is this letter, typed without Ctrl or Alt.
spec fn is_letter(key: Key, mods: Mods, letter: Char) -> Bool {
  key == :char(letter) and mods is :plain | :shift
}

// Returns false for a key that the game doesn't use, so that Ctrl-C and the like still work.
fn handle_key(edit game: Game, key: Key, mods: Mods) -> Bool {
  spec is_q = is_letter(key, mods, 'q')
  spec is_yes = is_letter(key, mods, 'y') or is_letter(key, mods, 'Y')
  spec is_ctrl_c = key == :char('c') and mods is :ctrl
  spec was_asking = old game.is_asking_to_quit
  spec asks_first = (old game).stage is :reading | :help or old game.chosen is not none

  // While a page or the contents is open, only a yes to the question quits. Elsewhere, q does.
  claim (ui.quit called) == if was_asking { is_yes } else { is_q and not asks_first }

  // A q is all that brings the question up, and any other key that doesn't quit takes it away.
  claim game.is_asking_to_quit
    == if was_asking { is_q or is_yes or is_ctrl_c } else { is_q and asks_first }

  // Neither asking nor answering changes anything else, and Ctrl-C is always passed on.
  claim if was_asking or is_q { game.is_as_left(old game) and result == not is_ctrl_c }
  claim if is_ctrl_c { not result }

  // Opening the contents, choosing in it and going back change nothing else. Opening a page from it
  // changes no page.
  claim if is_letter(key, mods, 'c') and not was_asking and (old game).stage is not :help {
    game.has_only_browsed_from(old game)
      and game.chosen == if old game.chosen is none { (old game).page_number() } else { none }
  }

  claim if not was_asking and not is_q and old game.chosen is some(chosen) {
    if key is :char(' ') | :enter and mods is :plain | :shift {
      game.page_number() == chosen and identical(game.bookmark.pages, old game.bookmark.pages)
    } else {
      game.has_only_browsed_from(old game)
    }
  }

  // Unless it's refused, b on a page moves just the worm, as one turn of 25 moves.
  claim if is_letter(key, mods, 'b') and not was_asking and old game.chosen is none {
    (before, after) = ((old game).trail(), game.trail())
    if (old game).stage is not :reading or game.news is :refused(_) {
      identical(after, before)
    } else {
      after.board.pose == Pose { ..before.board.pose, worm: before.board.page.start }
        and after.moves == before.moves + 25
        and after.follows(before, :act(:hurry))
    }
  }

  // No key changes a page that isn't the current one.
  claim game.bookmark.keeps_other_pages(old game.bookmark)

  // Only Space on the goal changes a best, and none is ever lost or made worse.
  claim every at in 0..game.bookmark.pages.size {
    (before, after) = ((old game).bookmark.pages[at], game.bookmark.pages[at])
    after.best == before.best
      or (key is :char(' ') | :enter
        and before.trail.board.is_finished()
        and after.best == before.trail.moves
        and if before.best is some(best) { before.trail.moves < best })
  }

  match game.screen_in_front() {
    :question => handle_answer(edit game, key, mods)
    _ if mods is not :plain | :shift => false
    :contents(chosen) => handle_contents_key(edit game, chosen, key)
    :page => handle_page_key(edit game, key, mods)
    :help => handle_help_key(edit game, key)
    :cover => handle_cover_key(edit game, key)
    :ending => handle_ending_key(edit game, key)
  }
}

// Takes every key but Ctrl-C, so that the one which closes the question does nothing else.
fn handle_answer(edit game: Game, key: Key, mods: Mods) -> Bool {
  match (key, mods) {
    (:char('c'), :ctrl) => return false
    (:char('y' | 'Y'), :plain | :shift) => ui.quit()
    (:char('q'), :plain | :shift) => {}
    else => game.stay()
  }

  true
}

fn handle_contents_key(edit game: Game, chosen: PageNumber, key: Key) -> Bool {
  if direction_of(key) is some(direction) and direction.axis is :vertical {
    game.choose(direction.step)
    return true
  }

  match key {
    :char(' ') | :enter => game.turn_to(chosen)
    :char('c') => game.close_contents()
    :char('q') => game.ask_to_quit()
    else => return false
  }

  true
}

fn handle_page_key(edit game: Game, key: Key, mods: Mods) -> Bool {
  if direction_of(key) is some(direction) {
    is_pull = mods is :shift or key is :char('A'..='Z')
    game.act(if is_pull { :pull(direction) } else { :walk(direction) })
    return true
  }

  match key {
    :char(' ') | :enter => game.do_nearest_action()
    :char('u') | :backspace => game.undo()
    :char('r') => game.restart()
    :char('b') => game.act(:hurry)
    :char('h') => game.ask_for_hint()
    :char('?') => game.open_help()
    :char('c') => game.open_contents()
    :char('q') => game.ask_to_quit()
    else => return false
  }

  true
}

fn handle_help_key(edit game: Game, key: Key) -> Bool {
  if key is :char('q') { game.ask_to_quit() } else { game.open_page() }
  true
}

fn handle_cover_key(edit game: Game, key: Key) -> Bool {
  match key {
    :char('c') => game.open_contents()
    :char('q') => ui.quit()
    else => game.open_page()
  }

  true
}

fn handle_ending_key(edit game: Game, key: Key) -> Bool {
  match key {
    :char('r') => game = Game.at_cover(game.bookmark)
    :char('c') => game.open_contents()
    :char('q') => ui.quit()
    else => {}
  }

  true
}

fn draw_screen_in_front(edit frame: Frame, game: Game, saving: Saving, time: Duration) {
  number = game.page_number()
  match game.screen_in_front() {
    :question => question.draw_question(edit frame, number, saving)
    :contents(chosen) => centered(
      edit frame,
      (edit inner) => contents.draw_contents(edit inner, game.bookmark, chosen),
    )
    :page => centered(edit frame, (edit inner) => spread.draw_page(edit inner, game, saving))
    :help => centered(edit frame, (edit inner) => legend.draw_help(edit inner))
    :cover => centered(edit frame, (edit inner) => crane.draw_cover(edit inner, number))
    :ending => centered(
      edit frame,
      (edit inner) => crane.draw_ending(edit inner, time.ms() / wing_beat.ms()),
    )
  }
}

// Draws the book in the middle of the window, or a notice if there's no room for it.
fn centered(edit frame: Frame, draw: fn(edit Frame)) {
  if frame.columns < screen_columns or frame.rows < screen_rows {
    text = "The book needs {screen_columns} columns and {screen_rows} rows. Enlarge the window, or press q to quit."
    put_wrapped(edit frame, 0, 0, frame.columns, text, Style {})
    return
  }

  var inner = Frame.new((screen_columns, screen_rows))
  draw(edit inner)
  frame.put_frame((frame.columns - screen_columns) / 2, (frame.rows - screen_rows) / 2, inner)
}
