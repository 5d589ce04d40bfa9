// Undoing, and restarting a page.
import ../book { PageNumber }
import ../game { new_at }
import ./window { game_after, screen_after, words_after }
import /test/routes { to_tab }

test "u takes back one action at a time, glue included, and passes over refusals" {
  expect game_after(1, "{to_tab}ssssu").board() == game_after(1, "{to_tab}ss").board()
  expect game_after(5, "ddww dd {each("u", "\x7f")}").board() == game_after(5, "ddww dd").board()
  expect screen_after(1, "duu").contains("nothing to undo")
}

test "r starts the page again, and can itself be undone" {
  expect game_after(5, "ddww dd r").board() == new_at(5).board()
  expect game_after(5, "ddww dd ru").board() == game_after(5, "ddww dd ").board()
}

test "r says that it can be undone" {
  expect words_after(5, "wwdd dd r")
    == "The page folds shut, and opens as you found it. Press u if you didn't mean that."
}

// Every key draws the screen, so a long list is slow.
type Choices = List<u8> where it.size <= 40

test "whatever is typed, undoing it all gives back the page" (
  page_number: PageNumber,
  choices: Choices,
) {
  set_time_limit(120s)
  keys = "wasdwasdWASD urb"
  var text = ""
  for choice in choices { text.push(keys[choice % keys.size]) }
  game = game_after(page_number, text + "u".repeat(text.size))
  expect game.board() == new_at(game.page_number()).board()
}
