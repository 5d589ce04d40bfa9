import ./book { PageNumber }
import ./bookmark { Bookmark, Progress }
import ./game { new_at }
import ./screen_tests/window {
  Window, contents_after, down_arrow, game_after, moves_after, quits, screen_after, typed,
  unwrapped,
}
import /test/routes { moat_in_22, moat_in_24, to_crane, to_tab }

test "a page opens with its title, its story and the keys" {
  expect screen_after(1, "").contains(each("The Moat", "slipped downstream", "FRONT", "q quit"))
}

test "the keys still work in a window that's too small" {
  var window = Window.new(new_at(1), (60, 10))
  expect window.text_after("d").contains("Enlarge the window")
  expect window.game.board() == game_after(1, "d").board()
}

test "a screen of any size can be drawn" (columns: u8, rows: u8) {
  var window = Window.new(new_at(1), (Int(columns), Int(rows)))
  expect window.text_after("").contains("The Moat") == (columns >= 80 and rows >= 24)
}

test "Space turns the page from its corner" {
  to_corner = "{to_tab}sssdwwddddddssdd"
  expect screen_after(1, to_corner).contains("Space: turn the page")
  expect screen_after(1, "{to_corner} ").contains("The Watchtower")
}

test "the crane ends the book, beats her wings, and r starts it again" {
  expect screen_after(8, to_crane).contains("Space: greet the crane")

  var window = Window.new(game_after(8, "{to_crane} "))
  first = window.text_after("")
  window.session.advance(3 * wing_beat)
  expect first.contains("T H E   E N D") and window.text_after("") != first
  expect screen_after(8, "{to_crane} r").contains("open the book")
  expect screen_after(8, "{to_crane} r ").contains("The Moat")
}

// Returns the column in which this text starts on this row of the screen.
fn column_of(frame: Frame, row: Size, text: Str) -> Int {
  frame.text().lines()[row].cut_text(text).0.char_count()
}

test "a slide is shown a third at a time, in step on both sides" {
  var window = Window.new(new_at(4))
  window.session.send_keys("wddddddddA")
  for thirds in 1..=3 {
    frame = window.frame_after("")
    expect column_of(frame, 12, "┬B┬") == 4 * 3 + thirds
    expect column_of(frame, 12, "▔▔▔") == 41 + 2 * 3 + thirds
    window.session.advance(slide_beat)
  }

  expect window.game.lag == 0
}

test "q asks first however often it's typed, and the key that stays does nothing else" {
  expect not quits(new_at(3), "sddqqq")
  expect typed(3, "sddqqq", :failed).1.contains(each("want to quit?", "--page 3"))

  (game, screen) = typed(3, "sddqqqw", :failed)
  expect not screen.contains("--page")
  expect game.board().page.terrain_at(game.board().pose.worm) is :hole
  expect game_after(3, "sddqqqwu").board().pose.worm == game.board().pose.worm.toward(:left)
}

test "y quits, but only as an answer to the question" {
  expect quits(new_at(1), each("", "?", "hqny") + each("q", "qq") + each("y", "Y"))
  expect not quits(new_at(1), each("y", "hqny", "q\x1by", "q\x19"))
  expect typed(1, "hqny") == typed(1, "h")
}

test "any other key goes back to the hint, the jam or the help that was showing" {
  (page_number, keys): (PageNumber, Text) = each((1, "h"), (5, "ddwds"), (2, "?"))
  key = each(
    "n",
    " ",
    "u",
    "r",
    "b",
    "h",
    "?",
    "Q",
    "\r",
    "\t",
    "\x08",
    "\x1a",
    "\x1bq",
    "\x1b[1;5C",
    down_arrow,
  )
  expect typed(page_number, "{keys}q{key}") == typed(page_number, keys)
}

test "q quits at once on the cover and at the ending" {
  expect quits(Game.at_cover(Bookmark.new()), "q") and quits(game_after(8, "{to_crane} "), "q")
  expect not quits(Game.at_cover(Bookmark.new()), " q") and not quits(game_after(8, to_crane), "q")
}

test "the question names the page that's open now" {
  expect typed(1, "{to_tab}sssdwwddddddssdd q", :failed).1.contains("--page 2")
}

test "the whole question can be read, even in a window that's too small for the book" {
  var window = Window.new(new_at(4), each((80, 24), (40, 10), (80, 3), (20, 6)))
  (saving, words) = each(
    (Saving.done, "Your place is kept."),
    (Saving.under_way, "Still saving."),
    (Saving.failed, "Nothing is saved. Start with --page 4 to get back here."),
  )

  expect unwrapped(window.text_after("q", saving))
    == "Do you want to quit? {words} y: quit any other key: stay"
}

test "the question can be drawn on a screen of any size" (columns: u8, rows: u8) {
  var window = Window.new(new_at(1), (Int(columns), Int(rows)))
  text = window.text_after("q", each(Saving.all))
  expect text.contains("y: quit") or columns < 40 or rows < 3
}

test "the top line counts moves, and undo brings back the count from before" {
  (keys, moves) = each(("", 9), ("hu", 8), ("hur", 0), ("huru", 8), ("hurd", 1))
  expect moves_after(1, "awwdwddsss{keys}") == moves
  expect game_after(1, "awwdwddssshuru").board().pose.offsets == [2, -2]
}

test "a pull, a crawl, a gluing and a peeling are one move each" {
  expect moves_after(1, "{to_tab}s{each(" ", "W")}") == 8
  (keys, moves) = each(("wwdd ", 5), ("wwdd dd ", 8), ("wwdd dd  ", 9))
  expect moves_after(5, keys) == moves
}

test "refusals, hints, the help and the question are no moves" {
  expect moves_after(1, "{to_tab}sss{each("s", "A", "h", "?d", "qd")}") == 9
}

test "on the goal, the story gives way to the count and the fewest possible" {
  screen = screen_after(1, each("", "h") + moat_in_24)
  expect screen.contains("You made it in 24 moves. The fewest possible is 22.")
  expect not screen.contains("slipped downstream")
  expect screen_after(1, "{moat_in_24}a").contains("slipped downstream")
  expect screen_after(8, to_crane).contains("You made it in 79 moves. The fewest possible is 79.")
}

test "finishing a page records its best, and puts it back as found with nothing to undo" {
  game = game_after(1, "ddr{moat_in_24} ")
  expect game.bookmark.pages[0] == Progress { ..Bookmark.new().pages[0], best: 24 }
  expect game.page_number() == 2 and game.bookmark.pages[1..] == Bookmark.new().pages[1..]
}

test "standing on the goal isn't finishing" {
  expect game_after(1, moat_in_22 + each("", "a", "r")).bookmark.pages[0].best is none
}

test "reading the book again starts at the first page, and keeps the bests" {
  game = game_after(8, "{to_crane} r ")
  expect game.page_number() == 1 and game.bookmark.pages[7].best == 79
}

test "the contents has a line for each page, and the current one is chosen" {
  expect contents_after(1, "{moat_in_24} c") == [
    "1 The Moat 24 22",
    "> 2 The Watchtower not finished 44",
    "3 The Two Sentries not finished 44",
    "4 The Torn Bridge not finished 68",
    "5 The Tangled Orchard not finished 70",
    "6 The Three Herons not finished 66",
    "7 The Crowded Harbor not finished 76",
    "8 The Paper Crane not finished 79",
  ]
}

test "a finished page opens as found, and its best only gets better" {
  again = "{moat_in_24} cwww "
  expect screen_after(1, again) == screen_after(1, "")
  expect screen_after(1, "{again}u").contains("nothing to undo")
  expect contents_after(1, "{again}{moat_in_22} c")[0] == "1 The Moat 22 * 22"
  expect contents_after(1, "{again}{moat_in_22} cw {moat_in_24} c")[0] == "1 The Moat 22 * 22"
  expect contents_after(1, "{again}rc")[0] == "> 1 The Moat 24 22 in progress"
}

test "a page that's left for another is just the same afterward" {
  expect screen_after(5, "wwdd dd cww ").contains("Page 3 of 8")
  away = "wwdd dd cww sdd c"
  expect contents_after(5, away).map(line => line.ends_with("in progress"))
    == [false, false, true, false, true, false, false, false]

  (game, screen) = typed(5, "{away}ss{each(" ", "\r")}")
  expect game.bookmark.current() == game_after(5, "wwdd dd ").bookmark.current()
  expect screen.contains(each("Moves 8", "Glue ●○", "Space: glue the flap", "Somebody mended"))
  expect screen_after(5, "{away}ss u").contains(each("Moves 7", "Glue ○○"))
}

test "turning the page opens the next one as it was left" {
  expect game_after(2, "dww cw {moat_in_22} ").trail() == game_after(2, "dww ").trail()
}

test "choosing stops at the ends, and other keys do nothing in the contents" {
  (keys, chosen) = each(("s", 5), (down_arrow, 5), ("\x1b[A", 3), ("wwwwws", 2), ("sssssssw", 7))
  expect game_after(4, "c{keys}").chosen == chosen
  expect typed(4, "wc{each("a", "d", "u", "r", "b", "h", "?", "y")}") == typed(4, "wc")
}

test "c goes back to the screen that it came from, and q asks first in the contents" {
  (page_number, keys): (PageNumber, Text) =
    each((1, "h"), (5, "ddwds"), (8, "{to_crane} "), (8, "{to_crane} r"))
  expect screen_after(page_number, keys).lines()[23].replace(":", "").contains("c contents")
  expect screen_after(page_number, "{keys}c").contains("C O N T E N T S")
  expect typed(page_number, "{keys}cssqqqnc") == typed(page_number, keys)
  expect not quits(new_at(page_number), "{keys}cqqq") and quits(new_at(page_number), "{keys}cqy")
}

test "the cover names the current page, and Space opens that" {
  page_number = each(1..=8)
  title = book.pages[page_number - 1].title
  var window = Window.new(Game.at_cover(new_at(page_number).bookmark))
  expect window.text_after("")
    .contains("Space: open the book at page {page_number}, {title}    c: contents    q: quit")
  expect window.text_after(" ").contains("Page {page_number} of 8")
}

test "the top line has room for all that it says, and warns only after a failed save" {
  saving = each(Saving.all)
  warning = if saving is :failed { "Not saved " } else { "" }
  expect unwrapped(typed(5, "", saving).1.lines()[0])
    == "Page 5 of 8 Moves 0 The Tangled Orchard {warning}Glue ○○"
}
