// What handle_key is proved to do, by subject. None of this runs. It reads the game's fields, and
// not `screen_in_front`, so that a slip there would break a proof.
part of keys

// Whether the key is this letter, typed without Ctrl or Alt.
spec fn is_letter(key: Key, mods: Mods, letter: Char) -> Bool {
  key == :char(letter) and mods is :plain | :shift
}

spec fn is_yes(key: Key, mods: Mods) -> Bool {
  is_letter(key, mods, 'y') or is_letter(key, mods, 'Y')
}

spec fn is_ctrl_c(key: Key, mods: Mods) -> Bool { key == :char('c') and mods is :ctrl }

// Whether a page, its help or the contents is open.
spec fn asks_first(game: Game) -> Bool { game.stage is :reading | :help or game.chosen is not none }

// While a page or the contents is open, only a yes to the question quits. Elsewhere, q does.
spec fn should_quit(before: Game, key: Key, mods: Mods) -> Bool {
  if before.is_asking_to_quit {
    is_yes(key, mods)
  } else {
    is_letter(key, mods, 'q') and not asks_first(before)
  }
}

// A q is all that brings the question up, and any other key that doesn't quit takes it away.
spec fn should_ask(before: Game, key: Key, mods: Mods) -> Bool {
  if before.is_asking_to_quit {
    is_letter(key, mods, 'q') or is_yes(key, mods) or is_ctrl_c(key, mods)
  } else {
    is_letter(key, mods, 'q') and asks_first(before)
  }
}

// Neither asking nor answering changes anything else, and the question takes every key but Ctrl-C.
spec fn asking_changes_nothing_else(
  before: Game,
  after: Game,
  key: Key,
  mods: Mods,
  took_key: Bool,
) -> Bool {
  if before.is_asking_to_quit or is_letter(key, mods, 'q') {
    after.is_same_but_for_question(before) and took_key == not is_ctrl_c(key, mods)
  }
}

// Apart from in the help, c opens the contents at the current page, or goes back from it.
spec fn c_only_opens_or_closes_contents(before: Game, after: Game, key: Key, mods: Mods) -> Bool {
  if is_letter(key, mods, 'c') and not before.is_asking_to_quit and before.stage is not :help {
    after.is_same_but_for_contents(before)
      and after.chosen == if before.chosen is none { before.page_number() } else { none }
  }
}

// Choosing in the contents changes nothing else, and opening a page from it changes no page.
spec fn browsing_changes_no_page(before: Game, after: Game, key: Key, mods: Mods) -> Bool {
  if not before.is_asking_to_quit
      and not is_letter(key, mods, 'q')
      and before.chosen is some(chosen) {
    if key is :char(' ') | :enter and mods is :plain | :shift {
      after.page_number() == chosen and identical(after.bookmark.pages, before.bookmark.pages)
    } else {
      after.is_same_but_for_contents(before)
    }
  }
}

// Unless it's refused, b on a page moves just the worm, as one turn of 25 moves.
spec fn b_only_hurries_back(before: Game, after: Game, key: Key, mods: Mods) -> Bool {
  if is_letter(key, mods, 'b') and not before.is_asking_to_quit and before.chosen is none {
    if before.stage is not :reading or after.news is :refused(_) {
      identical(after.trail(), before.trail())
    } else {
      after.board().pose == Pose { ..before.board().pose, worm: before.board().page.start }
        and after.trail().moves == before.trail().moves + 25
        and after.trail().follows(before.trail(), :act(:hurry))
    }
  }
}

// Only Space or Enter on the goal changes a best, and none is ever lost or made worse.
spec fn only_finishing_changes_a_best(before: Game, after: Game, key: Key) -> Bool {
  every at in 0..after.bookmark.pages.size {
    (was, now) = (before.bookmark.pages[at], after.bookmark.pages[at])
    now.best == was.best
      or (key is :char(' ') | :enter
        and was.trail.board.is_finished()
        and now.best == was.trail.moves
        and if was.best is some(best) { was.trail.moves < best })
  }
}
