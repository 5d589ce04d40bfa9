// Counting moves, finishing a page, and its best.
import ../bookmark { Bookmark, Progress }
import ./window { contents_after, game_after, moves_after, screen_after, words_after }
import /test/routes { moat_in_22, moat_in_24, to_crane, to_tab }

test "the top line counts moves, and undo brings back the count from before" {
  (keys, moves) = each(("", 9), ("hu", 8), ("hur", 0), ("huru", 8), ("hurd", 1))
  expect moves_after(1, "awwdwddsss{keys}") == moves
  expect game_after(1, "awwdwddssshuru").board().pose.offsets == [2, -2]
}

test "a pull, a crawl, a gluing and a peeling are one move each" {
  expect moves_after(1, "{to_tab}s{each(" ", "W")}") == 8
  (keys, moves) = each(("wwdd ", 5), ("wwdd dd ", 8), ("wwdd dd  ", 9))
  expect moves_after(5, keys) == moves
}

test "refusals, hints, the help and the question are no moves" {
  expect moves_after(1, "{to_tab}sss{each("s", "A", "h", "?d", "qd")}") == 9
}

test "on the goal, the story gives way to the count and the fewest possible" {
  screen = screen_after(1, each("", "h") + moat_in_24)
  expect screen.contains("You made it in 24 moves. The fewest possible is 22.")
  expect not screen.contains("slipped downstream")
  expect screen_after(1, "{moat_in_24}a").contains("slipped downstream")
  expect screen_after(8, to_crane).contains("You made it in 79 moves. The fewest possible is 79.")
}

test "on the goal, a refusal or an undo still has its own words" {
  expect words_after(1, "{moat_in_22}d") == "You stop at the edge of the page."
  undone = "{moat_in_22}dau"
  expect words_after(1, undone) == "Undone." and moves_after(1, undone) == 22
  expect screen_after(1, undone).contains("Space: turn the page")
}

test "Space turns the page from its corner" {
  to_corner = "{to_tab}sssdwwddddddssdd"
  expect screen_after(1, to_corner).contains("Space: turn the page")
  expect screen_after(1, "{to_corner} ").contains("The Watchtower")
}

test "standing on the goal isn't finishing" {
  expect game_after(1, moat_in_22 + each("", "a", "r")).bookmark.pages[0].best is none
}

test "finishing a page records its best, and puts it back as found with nothing to undo" {
  game = game_after(1, "ddr{moat_in_24} ")
  expect game.bookmark.pages[0] == Progress { ..Bookmark.new().pages[0], best: 24 }
  expect game.page_number() == 2 and game.bookmark.pages[1..] == Bookmark.new().pages[1..]
}

test "a finished page opens as found, and its best only gets better" {
  again = "{moat_in_24} cwww "
  expect screen_after(1, again) == screen_after(1, "")
  expect screen_after(1, "{again}u").contains("nothing to undo")
  expect contents_after(1, "{again}{moat_in_22} c")[0] == "1 The Moat 22 * 22"
  expect contents_after(1, "{again}{moat_in_22} cw {moat_in_24} c")[0] == "1 The Moat 22 * 22"
  expect contents_after(1, "{again}rc")[0] == "> 1 The Moat 24 22 in progress"
}

test "turning the page opens the next one as it was left" {
  expect game_after(2, "dww cw {moat_in_22} ").trail() == game_after(2, "dww ").trail()
}
