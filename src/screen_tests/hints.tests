// Hints and the help.
import ../book { PageNumber }
import ../game { new_at }
import ../marks { Mark, marks_for }
import ../page { Side, Spot }
import ./window { game_after, screen_after, typed, unwrapped, words_after }
import /test/routes { to_crane, to_tab }

test "a hint says where to go, and stays until the worm does something there" {
  expect screen_after(2, each("h", "hdw"))
    .contains(each("go to the stars, and crawl through", "***"))
  expect not screen_after(2, "hdww ").contains("Hint")
  expect screen_after(1, "{to_tab}sssh").contains("the way is open")
  expect screen_after(1, "{to_tab}ssshdwwddddddssd").contains("Hint")
  expect not screen_after(1, "{to_tab}ssshdwwddddddssdd").contains("Hint")
}

test "a hint and its stars go when the worm bumps into something, and don't come back" {
  expect screen_after(1, "h").contains("***")
  expect words_after(1, "ha") == "You stop at the edge of the page."
  expect words_after(1, "had") == book.pages[0].story
  expect not screen_after(1, each("ha", "had")).contains(each("Hint", "*"))
}

test "a hint says what to do, and its stars are on the cell to do it from" {
  (page_number, keys, words, side, x, y): (PageNumber, Text, Text, Side, Int, Int) = each(
    (1, "", "push the red tab down", Side.front, 3, 1),
    (2, "dww ", "pull the red tab down", Side.back, 6, 6),
    (5, "ddww ", "peel the pivot apart", Side.back, 4, 4),
    (4, "wddddddddAAAAsaa ", "glue the flap", Side.back, 7, 4),
    (1, "{to_tab}sss", "the way is open", Side.front, 12, 4),
  )

  (game, screen) = typed(page_number, "{keys}h")
  expect screen.contains(words)
  expect marks_for(game.board(), game.news) == [Mark { spot: Spot { side, x, y }, kind: :star }]
}

test "a hint doesn't send the worm to where it's already standing" {
  (keys, words) = each(
    ("{to_tab}sh", "Hint: from here, push the red tab down."),
    ("h{to_tab}", "Hint: from here, push the red tab down."),
    ("{to_tab}sssdwwddddddssddh", "Hint: you're there. Press Space to turn the page."),
  )

  expect screen_after(1, keys).contains(words)
}

test "on the last page's goal, the hint is to greet the crane" {
  expect words_after(8, "{to_crane}h") == "Hint: you're there. Press Space to greet the crane."
}

test "? shows the help, and the key that closes it does nothing else" {
  expect screen_after(1, "?").contains("How a pop-up page works")
  expect screen_after(1, "?d").contains("The Moat")
  expect game_after(1, "?d").board() == new_at(1).board()
}

test "c only closes the help" { expect typed(1, "?c") == typed(1, "") }

test "the help explains b, and has room for all that it says" {
  rows = screen_after(1, "d?").lines().map(line => unwrapped(line))
  expect rows[18].ends_with("the page.")
  expect rows[19..] == [
    "",
    "Press b to hurry back to where you began. That counts as 25 moves.",
    "The back is drawn as if seen through the paper, so left is left on both sides.",
    "",
    "Space: back to the page",
  ]
}

test "a hint or a look at the help leaves the page, and what can be undone, as they were" {
  aside = each("h", "? ", "?u", "?r")
  expect game_after(5, "ddww dd {aside}").board() == game_after(5, "ddww dd ").board()
  expect game_after(5, "ddww dd {aside}uuuu").board() == game_after(5, "ddww").board()
}
