// Hurrying back, with b.
import ../page { Spot }
import ./window { contents_after, game_after, moves_after, screen_after, typed }
import /test/routes { to_crane }

const hurried = "You hurry back to where you began. That counts as 25 moves."

test "b takes the worm to the start for 25 moves, and one undo takes that back" {
  (game, screen) = typed(1, "wwdwddsssb")
  expect game.board().pose.worm == Spot { side: :front, x: 0, y: 4 }
  expect game.board().pose.offsets == [3, -3] and screen.contains(each(hurried, "Moves 34 "))
  expect game_after(1, "wwdwddsssbu").bookmark == game_after(1, "wwdwddsss").bookmark
  expect moves_after(1, "wwdwddsssbu") == 9
}

test "b is refused at the start, with nothing to count or undo" {
  (keys, moves) = each(("b", 0), ("hb", 0), ("budbb", 26))
  expect screen_after(1, keys).contains("You're already where you began.")
  expect game_after(1, keys).news is :refused(_) and moves_after(1, keys) == moves
  expect screen_after(1, "bu").contains("nothing to undo") and moves_after(1, "dbbu") == 1
}

test "b works from right behind the start, and takes the place of a hint" {
  expect game_after(2, "wwd ass").board().pose.worm == Spot { side: :back, x: 0, y: 4 }
  expect screen_after(2, "wwd assh").contains(each("Moves 7 ", "Hint", "***"))

  (game, screen) = typed(2, "wwd asshb")
  expect game.board().pose.worm == Spot { side: :front, x: 0, y: 4 }
  expect screen.contains(each(hurried, "Moves 32 ")) and not screen.contains(each("Hint", "***"))
}

test "b saves keys, but earns no star" {
  keys = "wwd ssssssdddddwwSSbdddddddddddd"
  expect screen_after(2, keys).contains("You made it in 56 moves. The fewest possible is 44.")
  expect contents_after(2, "{keys} c")[1] == "2 The Watchtower 56 44"
}

test "b is refused where it would strand the worm, and the hints still lead on" {
  keys = "wdd wdddddwwdwwD"
  (game, screen) = typed(6, "{keys}b")
  expect screen.contains("You can't hurry back now: you'd be stranded where you began.")
  expect game.bookmark == game_after(6, keys).bookmark
  expect screen_after(6, "{keys}bh").contains("Hint: ")
}

test "b may leave a wing behind, so long as there's still a way" {
  expect screen_after(6, "wdwddddb").contains(hurried)
  expect screen_after(6, "wdwddddbh").contains("Hint: go to the stars")
}

test "away from a page, b is a key like any other" {
  expect typed(1, each("d?b", "d?bcbc", "dqb")) == typed(1, "d")
  screen = each("{to_crane} ", "{to_crane} r")
  expect typed(8, "{screen}b") == typed(8, "{screen}x")
}
