// Quitting, and the question that comes first.
import ../autosave { Saving }
import ../book { PageNumber }
import ../bookmark { Bookmark }
import ../game { Game, new_at }
import ./window { Window, down_arrow, game_after, quits, typed, unwrapped }
import /test/routes { to_crane, to_tab }

test "q asks first however often it's typed, and the key that stays does nothing else" {
  expect not quits(new_at(3), "sddqqq")
  expect typed(3, "sddqqq", :failed).1.contains(each("want to quit?", "--page 3"))

  (game, screen) = typed(3, "sddqqqw", :failed)
  expect not screen.contains("--page")
  expect game.board().page.terrain_at(game.board().pose.worm) is :hole
  expect game_after(3, "sddqqqwu").board().pose.worm == game.board().pose.worm.toward(:left)
}

test "y quits, but only as an answer to the question" {
  expect quits(new_at(1), each("", "?", "hqny") + each("q", "qq") + each("y", "Y"))
  expect not quits(new_at(1), each("y", "hqny", "q\x1by", "q\x19"))
  expect typed(1, "hqny") == typed(1, "h")
}

test "any other key goes back to the hint, the jam or the help that was showing" {
  (page_number, keys): (PageNumber, Text) = each((1, "h"), (5, "ddwds"), (2, "?"))
  key = each(
    "n",
    " ",
    "u",
    "r",
    "b",
    "h",
    "?",
    "Q",
    "\r",
    "\t",
    "\x08",
    "\x1a",
    "\x1bq",
    "\x1b[1;5C",
    down_arrow,
  )
  expect typed(page_number, "{keys}q{key}") == typed(page_number, keys)
}

test "q quits at once on the cover and at the ending" {
  expect quits(Game.at_cover(Bookmark.new()), "q") and quits(game_after(8, "{to_crane} "), "q")
  expect not quits(Game.at_cover(Bookmark.new()), " q") and not quits(game_after(8, to_crane), "q")
}

test "the question names the page that's open now" {
  expect typed(1, "{to_tab}sssdwwddddddssdd q", :failed).1.contains("--page 2")
}

test "the whole question can be read, even in a window that's too small for the book" {
  var window = Window.new(new_at(4), each((80, 24), (40, 10), (80, 3), (20, 6)))
  (saving, words) = each(
    (Saving.done, "Your place is kept."),
    (Saving.under_way, "Still saving."),
    (Saving.failed, "Nothing is saved. Start with --page 4 to get back here."),
  )

  expect unwrapped(window.text_after("q", saving))
    == "Do you want to quit? {words} y: quit any other key: stay"
}

test "the question can be drawn on a screen of any size" (columns: u8, rows: u8) {
  var window = Window.new(new_at(1), (Int(columns), Int(rows)))
  text = window.text_after("q", each(Saving.all))
  expect text.contains("y: quit") or columns < 40 or rows < 3
}
