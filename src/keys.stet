// What each key does on each screen.
part key_promises

import extra/term_ui as ui
import extra/tui { Key, Mods }
import ./board { Pose }
import ./book { PageNumber }
import ./game { Game }
import ./page { Direction }

// Returns false for a key that the game doesn't use, so that Ctrl-C and the like still work.
pub fn handle_key(edit game: Game, key: Key, mods: Mods) -> Bool {
  // Ctrl-C, q and the question
  claim if is_ctrl_c(key, mods) { not result }
  claim (ui.quit called) == should_quit(old game, key, mods)
  claim game.is_asking_to_quit == should_ask(old game, key, mods)
  claim asking_changes_nothing_else(old game, game, key, mods, result)

  // c and the contents
  claim c_only_opens_or_closes_contents(old game, game, key, mods)
  claim browsing_changes_no_page(old game, game, key, mods)

  // b
  claim b_only_hurries_back(old game, game, key, mods)

  // Every key
  claim game.bookmark.keeps_other_pages(old game.bookmark)
  claim only_finishing_changes_a_best(old game, game, key)

  match game.screen_in_front() {
    :question => handle_answer(edit game, key, mods)
    _ if mods is not :plain | :shift => false
    :contents(chosen) => handle_contents_key(edit game, chosen, key)
    :page => handle_page_key(edit game, key, mods)
    :help => handle_help_key(edit game, key)
    :cover => handle_cover_key(edit game, key)
    :ending => handle_ending_key(edit game, key)
  }
}

// Takes every key but Ctrl-C, so that the one which closes the question does nothing else.
fn handle_answer(edit game: Game, key: Key, mods: Mods) -> Bool {
  match (key, mods) {
    (:char('c'), :ctrl) => return false
    (:char('y' | 'Y'), :plain | :shift) => ui.quit()
    (:char('q'), :plain | :shift) => {}
    else => game.stay()
  }

  true
}

fn handle_contents_key(edit game: Game, chosen: PageNumber, key: Key) -> Bool {
  if direction_of(key) is some(direction) and direction.axis is :vertical {
    game.choose(direction.step)
    return true
  }

  match key {
    :char(' ') | :enter => game.turn_to(chosen)
    :char('c') => game.close_contents()
    :char('q') => game.ask_to_quit()
    else => return false
  }

  true
}

fn handle_page_key(edit game: Game, key: Key, mods: Mods) -> Bool {
  if direction_of(key) is some(direction) {
    is_pull = mods is :shift or key is :char('A'..='Z')
    game.act(if is_pull { :pull(direction) } else { :walk(direction) })
    return true
  }

  match key {
    :char(' ') | :enter => game.do_nearest_action()
    :char('u') | :backspace => game.undo()
    :char('r') => game.restart()
    :char('b') => game.act(:hurry)
    :char('h') => game.ask_for_hint()
    :char('?') => game.open_help()
    :char('c') => game.open_contents()
    :char('q') => game.ask_to_quit()
    else => return false
  }

  true
}

fn handle_help_key(edit game: Game, key: Key) -> Bool {
  if key is :char('q') { game.ask_to_quit() } else { game.leave_cover_or_help() }
  true
}

fn handle_cover_key(edit game: Game, key: Key) -> Bool {
  match key {
    :char('c') => game.open_contents()
    :char('q') => ui.quit()
    else => game.leave_cover_or_help()
  }

  true
}

fn handle_ending_key(edit game: Game, key: Key) -> Bool {
  match key {
    :char('r') => game = Game.at_cover(game.bookmark)
    :char('c') => game.open_contents()
    :char('q') => ui.quit()
    else => {}
  }

  true
}

table direction_of(key: Key) -> Direction? {
  :up or :char('w') or :char('W')    => :up
  :down or :char('s') or :char('S')  => :down
  :left or :char('a') or :char('A')  => :left
  :right or :char('d') or :char('D') => :right
  else                               => none
}
