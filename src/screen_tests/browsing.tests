// The cover, the contents and the ending.
import ../book { PageNumber }
import ../bookmark { Bookmark }
import ../game { Game, new_at }
import ./window { Window, contents_after, down_arrow, game_after, quits, screen_after, typed }
import /test/routes { moat_in_24, to_crane }

test "the cover names the current page, and Space opens that" {
  page_number = each(1..=8)
  title = book.pages[page_number - 1].title
  var window = Window.new(Game.at_cover(new_at(page_number).bookmark))
  expect window.text_after("")
    .contains("Space: open the book at page {page_number}, {title}    c: contents    q: quit")
  expect window.text_after(" ").contains("Page {page_number} of 8")
}

test "any other key on the cover opens the page too, and does nothing else" {
  var window = Window.new(Game.at_cover(Bookmark.new()))
  screen = window.text_after(each("x", "d", "u", "r"))
  expect screen.contains(each("Page 1 of 8", "Moves 0", "slipped downstream"))
  expect (window.game, screen) == typed(1, "")
}

test "the contents has a line for each page, and the current one is chosen" {
  expect contents_after(1, "{moat_in_24} c") == [
    "1 The Moat 24 22",
    "> 2 The Watchtower not finished 44",
    "3 The Two Sentries not finished 44",
    "4 The Torn Bridge not finished 68",
    "5 The Tangled Orchard not finished 70",
    "6 The Three Herons not finished 66",
    "7 The Crowded Harbor not finished 76",
    "8 The Paper Crane not finished 79",
  ]
}

test "choosing stops at the ends, and other keys do nothing in the contents" {
  (keys, chosen) = each(("s", 5), (down_arrow, 5), ("\x1b[A", 3), ("wwwwws", 2), ("sssssssw", 7))
  expect game_after(4, "c{keys}").chosen == chosen
  expect typed(4, "wc{each("a", "d", "u", "r", "b", "h", "?", "y")}") == typed(4, "wc")
}

test "c goes back to the screen that it came from, and q asks first in the contents" {
  (page_number, keys): (PageNumber, Text) =
    each((1, "h"), (5, "ddwds"), (8, "{to_crane} "), (8, "{to_crane} r"))
  expect screen_after(page_number, keys).lines()[23].replace(":", "").contains("c contents")
  expect screen_after(page_number, "{keys}c").contains("C O N T E N T S")
  expect typed(page_number, "{keys}cssqqqnc") == typed(page_number, keys)
  expect not quits(new_at(page_number), "{keys}cqqq") and quits(new_at(page_number), "{keys}cqy")
}

test "a page that's left for another is just the same afterward" {
  expect screen_after(5, "wwdd dd cww ").contains("Page 3 of 8")
  away = "wwdd dd cww sdd c"
  expect contents_after(5, away).map(line => line.ends_with("in progress"))
    == [false, false, true, false, true, false, false, false]

  (game, screen) = typed(5, "{away}ss{each(" ", "\r")}")
  expect game.bookmark.current() == game_after(5, "wwdd dd ").bookmark.current()
  expect screen.contains(each("Moves 8", "Glue ●○", "Space: glue the flap", "Somebody mended"))
  expect screen_after(5, "{away}ss u").contains(each("Moves 7", "Glue ○○"))
}

test "the crane ends the book, and r starts it again" {
  expect screen_after(8, to_crane).contains("Space: greet the crane")
  expect screen_after(8, "{to_crane} ").contains("T H E   E N D")
  expect screen_after(8, "{to_crane} r").contains("open the book")
  expect screen_after(8, "{to_crane} r ").contains("The Moat")
}

test "a page's keys leave the ending up" {
  ending = typed(8, "{to_crane}h ")
  expect ending.1.contains("T H E   E N D")
  expect typed(8, "{to_crane}h " + " duh?"[..each(1..=5)]) == ending
}

test "reading the book again starts at the first page, and keeps the bests" {
  game = game_after(8, "{to_crane} r ")
  expect game.page_number() == 1 and game.bookmark.pages[7].best == 79
}
