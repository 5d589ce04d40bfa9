import ./book { PageNumber }
import ./bookmark { Bookmark, Progress }
import ./game { new_at }
import ./marks { Mark, marks_for }
import ./page { Side, Spot }
import ./screen_tests/window {
  Window, contents_after, down_arrow, game_after, moves_after, quits, screen_after, typed,
  unwrapped,
}
import /test/routes { moat_in_22, moat_in_24, to_crane, to_tab }

test "a page opens with its title, its story and the keys" {
  expect screen_after(1, "").contains(each("The Moat", "slipped downstream", "FRONT", "q quit"))
}

test "a push says how each piece moved" {
  expect screen_after(1, to_tab + each("s", down_arrow))
    .contains("The red tab slides down, the blue bridge up.")
}

test "Space, Shift and a capital all pull" {
  expect screen_after(1, "{to_tab}s").contains("Space: pull the tab up")
  shift_up = "\x1b[1;2A"
  expect game_after(1, "{to_tab}s{each(" ", "W", shift_up)}").board().pose.offsets == [0, 0]
}

test "each arrow and letter walks its own way, and pulls with Shift" {
  (direction, letter, code) = each(
    (Direction.up, "w", "A"),
    (Direction.down, "s", "B"),
    (Direction.right, "d", "C"),
    (Direction.left, "a", "D"),
  )

  worm = game_after(1, "d").board().pose.worm
  expect game_after(1, "d" + each(letter, "\x1b[{code}")).board().pose.worm
    == worm.toward(direction)

  // These keys lead to where a tab can be pulled that way.
  (page_number, to_pull): (PageNumber, Text) = match direction {
    :up => (1, "{to_tab}s")
    :down => (1, "ddwd")
    :right => (4, "wddddddddAAsddw")
    :left => (4, "wdddddddd")
  }

  var pulled = copy game_after(page_number, to_pull).board()
  expect pulled.act(:pull(direction)) is :slid(0, _)
  key = each(letter.upper_ascii(), "\x1b[1;2{code}")
  expect game_after(page_number, to_pull + key).board() == pulled
}

test "Enter does what Space does" {
  expect game_after(2, "dww\r").board().pose.worm.side is :back
}

test "a key does what its letter does, in each way that terminals send it" {
  (letter, code) = each(
    ("w", each("\x1b[A", "\x1bOA")),
    ("s", each("\x1b[B", "\x1bOB")),
    ("d", each("\x1b[C", "\x1bOC")),
    ("a", each("\x1b[D", "\x1bOD")),
    ("W", each("\x1b[1;2A", "\x1b[a")),
    ("S", each("\x1b[1;2B", "\x1b[b")),
    ("D", each("\x1b[1;2C", "\x1b[c")),
    ("A", each("\x1b[1;2D", "\x1b[d")),
    (" ", each("\r", "\x1bOM")),
    ("u", each("\x7f", "\x08")),  // Some terminals send Backspace as Ctrl-H.
  )

  expect game_after(1, "{to_tab}s{code}") == game_after(1, "{to_tab}s{letter}")
}

test "a key that the game doesn't use changes nothing" {
  expect game_after(1, each("x", "\t", "\x1bd", "\x1b[1;5C")) == new_at(1)
}

test "the keys still work in a window that's too small" {
  var window = Window.new(new_at(1), (60, 10))
  expect window.text_after("d").contains("Enlarge the window")
  expect window.game.board() == game_after(1, "d").board()
}

test "a refusal says why" {
  expect screen_after(1, "{to_tab}ssss")
    .contains("Nothing moves: the red tab is at the end of its slot.")
  expect screen_after(1, "{to_tab}ssss").contains("▀▄▀")
  expect screen_after(1, "ddwwd").contains("The red tab only slides up and down.")
  expect screen_after(4, "wddddddddsdw").contains("The red tab only slides left and right.")
  expect screen_after(1, "ddddd").contains("You stop at the water.")
  expect screen_after(1, " ").contains("There's no tab to pull")
}

test "a screen of any size can be drawn" (columns: u8, rows: u8) {
  var window = Window.new(new_at(1), (Int(columns), Int(rows)))
  expect window.text_after("").contains("The Moat") == (columns >= 80 and rows >= 24)
}

test "Space crawls through a hole" {
  expect screen_after(2, "dww").contains("Space: crawl through the hole")
  expect screen_after(2, "dww ").contains("BACK: you are here")
}

test "Space turns the page from its corner" {
  to_corner = "{to_tab}sssdwwddddddssdd"
  expect screen_after(1, to_corner).contains("Space: turn the page")
  expect screen_after(1, "{to_corner} ").contains("The Watchtower")
}

test "Space peels and glues, and the glue is counted" {
  expect screen_after(5, "ddww dd").contains(each("Glue ○○", "Space: peel the flap apart"))
  expect screen_after(5, "ddww dd ").contains(each("Glue ●○", "Space: glue the flap"))
  expect screen_after(5, "ddww dd dssd ").contains("blue and yellow strips now move in opposite")
  expect screen_after(5, "ddww dd assd ").contains("Glue ●●")
}

test "gluing a loop that fights itself says so, and uses the dab" {
  screen = unwrapped(screen_after(5, each("wwdd dd  ", "wwdd ssdd  ")))
  expect screen.contains(
    "Glued, but the red and blue strips can't move now. "
      + "The joints make a loop that fights itself."
  )
  expect screen.contains("Glue ○○")
}

test "a loop that's been glued does jam, and can be peeled or undone" {
  expect unwrapped(screen_after(5, "wwdd dd  aa sdW")).contains(
    "Nothing moves: the blue tower is pulled both ways at once. "
      + "Its joints make a loop that fights itself."
  )
  expect screen_after(5, "wwdd ssdd  {each(" ", "u")}").contains("Glue ●○")
}

test "any other gluing says how the strips now move" {
  (keys, words) = each(
    ("wwdd ssdd awwd  ", "Glued. The red and blue strips now move together."),
    ("wwdd dd dssd ", "Glued. The blue and yellow strips now move in opposite directions."),
  )

  expect screen_after(5, keys).contains(words)
}

test "a piece that's pulled both ways is named, and has both arrows" {
  expect screen_after(5, "ddwds").contains("Nothing moves: the blue tower is pulled both ways")
  game = game_after(5, "ddwds")
  on_tower =
    marks_for(game.board(), game.news).filter(mark => mark.spot.side is :front and mark.spot.x == 5)
  expect on_tower.map(mark => mark.kind) == [:arrow(:up), :arrow(:down)]
}

test "u takes back one action at a time, glue included, and passes over refusals" {
  expect game_after(1, "{to_tab}ssssu").board() == game_after(1, "{to_tab}ss").board()
  expect game_after(5, "ddww dd {each("u", "\x7f")}").board() == game_after(5, "ddww dd").board()
  expect screen_after(1, "duu").contains("nothing to undo")
}

test "r starts the page again, and can itself be undone" {
  expect game_after(5, "ddww dd r").board() == new_at(5).board()
  expect game_after(5, "ddww dd ru").board() == game_after(5, "ddww dd ").board()
}

test "a hint says where to go, and stays until the worm does something there" {
  expect screen_after(2, each("h", "hdw"))
    .contains(each("go to the stars, and crawl through", "***"))
  expect not screen_after(2, "hdww ").contains("Hint")
  expect screen_after(1, "{to_tab}sssh").contains("the way is open")
  expect screen_after(1, "{to_tab}ssshdwwddddddssd").contains("Hint")
  expect not screen_after(1, "{to_tab}ssshdwwddddddssdd").contains("Hint")
}

test "a hint says what to do, and its stars are on the cell to do it from" {
  (page_number, keys, words, side, x, y): (PageNumber, Text, Text, Side, Int, Int) = each(
    (1, "", "push the red tab down", Side.front, 3, 1),
    (2, "dww ", "pull the red tab down", Side.back, 6, 6),
    (5, "ddww ", "peel the pivot apart", Side.back, 4, 4),
    (4, "wddddddddAAAAsaa ", "glue the flap", Side.back, 7, 4),
    (1, "{to_tab}sss", "the way is open", Side.front, 12, 4),
  )

  (game, screen) = typed(page_number, "{keys}h")
  expect screen.contains(words)
  expect marks_for(game.board(), game.news) == [Mark { spot: Spot { side, x, y }, kind: :star }]
}

test "a hint doesn't send the worm to where it's already standing" {
  (keys, words) = each(
    ("{to_tab}sh", "Hint: from here, push the red tab down."),
    ("h{to_tab}", "Hint: from here, push the red tab down."),
    ("{to_tab}sssdwwddddddssddh", "Hint: you're there. Press Space to turn the page."),
  )

  expect screen_after(1, keys).contains(words)
}

test "? shows the help, and the key that closes it does nothing else" {
  expect screen_after(1, "?").contains("How a pop-up page works")
  expect screen_after(1, "?d").contains("The Moat")
  expect game_after(1, "?d").board() == new_at(1).board()
}

test "a hint or a look at the help leaves the page, and what can be undone, as they were" {
  aside = each("h", "? ", "?u", "?r")
  expect game_after(5, "ddww dd {aside}").board() == game_after(5, "ddww dd ").board()
  expect game_after(5, "ddww dd {aside}uuuu").board() == game_after(5, "ddww").board()
}

test "the crane ends the book, beats her wings, and r starts it again" {
  expect screen_after(8, to_crane).contains("Space: greet the crane")

  var window = Window.new(game_after(8, "{to_crane} "))
  first = window.text_after("")
  window.session.advance(3 * wing_beat)
  expect first.contains("T H E   E N D") and window.text_after("") != first
  expect screen_after(8, "{to_crane} r").contains("open the book")
  expect screen_after(8, "{to_crane} r ").contains("The Moat")
}

// Returns the column in which this text starts on this row of the screen.
fn column_of(frame: Frame, row: Size, text: Str) -> Int {
  frame.text().lines()[row].cut_text(text).0.char_count()
}

test "a slide is shown a third at a time, in step on both sides" {
  var window = Window.new(new_at(4))
  window.session.send_keys("wddddddddA")
  for thirds in 1..=3 {
    frame = window.frame_after("")
    expect column_of(frame, 12, "┬B┬") == 4 * 3 + thirds
    expect column_of(frame, 12, "▔▔▔") == 41 + 2 * 3 + thirds
    window.session.advance(slide_beat)
  }

  expect window.game.lag == 0
}

// Every key draws the screen, so a long list is slow.
type Choices = List<u8> where it.size <= 40

test "whatever is typed, undoing it all gives back the page" (
  page_number: PageNumber,
  choices: Choices,
) {
  set_time_limit(120s)
  keys = "wasdwasdWASD urb"
  var text = ""
  for choice in choices { text.push(keys[choice % keys.size]) }
  game = game_after(page_number, text + "u".repeat(text.size))
  expect game.board() == new_at(game.page_number()).board()
}

test "a piece that's in the way is named, with the side that it's on" {
  screen = screen_after(7, "dd wwwdddaasss ddddwwwwa waDssDddddWW")
  expect screen.contains("the yellow strip would run into the blue strip, on the back.")
}

test "q asks first however often it's typed, and the key that stays does nothing else" {
  expect not quits(new_at(3), "sddqqq")
  expect typed(3, "sddqqq", :failed).1.contains(each("want to quit?", "--page 3"))

  (game, screen) = typed(3, "sddqqqw", :failed)
  expect not screen.contains("--page")
  expect game.board().page.terrain_at(game.board().pose.worm) is :hole
  expect game_after(3, "sddqqqwu").board().pose.worm == game.board().pose.worm.toward(:left)
}

test "y quits, but only as an answer to the question" {
  expect quits(new_at(1), each("", "?", "hqny") + each("q", "qq") + each("y", "Y"))
  expect not quits(new_at(1), each("y", "hqny", "q\x1by", "q\x19"))
  expect typed(1, "hqny") == typed(1, "h")
}

test "any other key goes back to the hint, the jam or the help that was showing" {
  (page_number, keys): (PageNumber, Text) = each((1, "h"), (5, "ddwds"), (2, "?"))
  key = each(
    "n",
    " ",
    "u",
    "r",
    "b",
    "h",
    "?",
    "Q",
    "\r",
    "\t",
    "\x08",
    "\x1a",
    "\x1bq",
    "\x1b[1;5C",
    down_arrow,
  )
  expect typed(page_number, "{keys}q{key}") == typed(page_number, keys)
}

test "q quits at once on the cover and at the ending" {
  expect quits(Game.at_cover(Bookmark.new()), "q") and quits(game_after(8, "{to_crane} "), "q")
  expect not quits(Game.at_cover(Bookmark.new()), " q") and not quits(game_after(8, to_crane), "q")
}

test "the question names the page that's open now" {
  expect typed(1, "{to_tab}sssdwwddddddssdd q", :failed).1.contains("--page 2")
}

test "the whole question can be read, even in a window that's too small for the book" {
  var window = Window.new(new_at(4), each((80, 24), (40, 10), (80, 3), (20, 6)))
  (saving, words) = each(
    (Saving.done, "Your place is kept."),
    (Saving.under_way, "Still saving."),
    (Saving.failed, "Nothing is saved. Start with --page 4 to get back here."),
  )

  expect unwrapped(window.text_after("q", saving))
    == "Do you want to quit? {words} y: quit any other key: stay"
}

test "the question can be drawn on a screen of any size" (columns: u8, rows: u8) {
  var window = Window.new(new_at(1), (Int(columns), Int(rows)))
  text = window.text_after("q", each(Saving.all))
  expect text.contains("y: quit") or columns < 40 or rows < 3
}

test "the top line counts moves, and undo brings back the count from before" {
  (keys, moves) = each(("", 9), ("hu", 8), ("hur", 0), ("huru", 8), ("hurd", 1))
  expect moves_after(1, "awwdwddsss{keys}") == moves
  expect game_after(1, "awwdwddssshuru").board().pose.offsets == [2, -2]
}

test "a pull, a crawl, a gluing and a peeling are one move each" {
  expect moves_after(1, "{to_tab}s{each(" ", "W")}") == 8
  (keys, moves) = each(("wwdd ", 5), ("wwdd dd ", 8), ("wwdd dd  ", 9))
  expect moves_after(5, keys) == moves
}

test "refusals, hints, the help and the question are no moves" {
  expect moves_after(1, "{to_tab}sss{each("s", "A", "h", "?d", "qd")}") == 9
}

test "on the goal, the story gives way to the count and the fewest possible" {
  screen = screen_after(1, each("", "h") + moat_in_24)
  expect screen.contains("You made it in 24 moves. The fewest possible is 22.")
  expect not screen.contains("slipped downstream")
  expect screen_after(1, "{moat_in_24}a").contains("slipped downstream")
  expect screen_after(8, to_crane).contains("You made it in 79 moves. The fewest possible is 79.")
}

test "finishing a page records its best, and puts it back as found with nothing to undo" {
  game = game_after(1, "ddr{moat_in_24} ")
  expect game.bookmark.pages[0] == Progress { ..Bookmark.new().pages[0], best: 24 }
  expect game.page_number() == 2 and game.bookmark.pages[1..] == Bookmark.new().pages[1..]
}

test "standing on the goal isn't finishing" {
  expect game_after(1, moat_in_22 + each("", "a", "r")).bookmark.pages[0].best is none
}

test "reading the book again starts at the first page, and keeps the bests" {
  game = game_after(8, "{to_crane} r ")
  expect game.page_number() == 1 and game.bookmark.pages[7].best == 79
}

test "the contents has a line for each page, and the current one is chosen" {
  expect contents_after(1, "{moat_in_24} c") == [
    "1 The Moat 24 22",
    "> 2 The Watchtower not finished 44",
    "3 The Two Sentries not finished 44",
    "4 The Torn Bridge not finished 68",
    "5 The Tangled Orchard not finished 70",
    "6 The Three Herons not finished 66",
    "7 The Crowded Harbor not finished 76",
    "8 The Paper Crane not finished 79",
  ]
}

test "a finished page opens as found, and its best only gets better" {
  again = "{moat_in_24} cwww "
  expect screen_after(1, again) == screen_after(1, "")
  expect screen_after(1, "{again}u").contains("nothing to undo")
  expect contents_after(1, "{again}{moat_in_22} c")[0] == "1 The Moat 22 * 22"
  expect contents_after(1, "{again}{moat_in_22} cw {moat_in_24} c")[0] == "1 The Moat 22 * 22"
  expect contents_after(1, "{again}rc")[0] == "> 1 The Moat 24 22 in progress"
}

test "a page that's left for another is just the same afterward" {
  expect screen_after(5, "wwdd dd cww ").contains("Page 3 of 8")
  away = "wwdd dd cww sdd c"
  expect contents_after(5, away).map(line => line.ends_with("in progress"))
    == [false, false, true, false, true, false, false, false]

  (game, screen) = typed(5, "{away}ss{each(" ", "\r")}")
  expect game.bookmark.current() == game_after(5, "wwdd dd ").bookmark.current()
  expect screen.contains(each("Moves 8", "Glue ●○", "Space: glue the flap", "Somebody mended"))
  expect screen_after(5, "{away}ss u").contains(each("Moves 7", "Glue ○○"))
}

test "turning the page opens the next one as it was left" {
  expect game_after(2, "dww cw {moat_in_22} ").trail() == game_after(2, "dww ").trail()
}

test "choosing stops at the ends, and other keys do nothing in the contents" {
  (keys, chosen) = each(("s", 5), (down_arrow, 5), ("\x1b[A", 3), ("wwwwws", 2), ("sssssssw", 7))
  expect game_after(4, "c{keys}").chosen == chosen
  expect typed(4, "wc{each("a", "d", "u", "r", "b", "h", "?", "y")}") == typed(4, "wc")
}

test "c goes back to the screen that it came from, and q asks first in the contents" {
  (page_number, keys): (PageNumber, Text) =
    each((1, "h"), (5, "ddwds"), (8, "{to_crane} "), (8, "{to_crane} r"))
  expect screen_after(page_number, keys).lines()[23].replace(":", "").contains("c contents")
  expect screen_after(page_number, "{keys}c").contains("C O N T E N T S")
  expect typed(page_number, "{keys}cssqqqnc") == typed(page_number, keys)
  expect not quits(new_at(page_number), "{keys}cqqq") and quits(new_at(page_number), "{keys}cqy")
}

test "c only closes the help" { expect typed(1, "?c") == typed(1, "") }

test "the cover names the current page, and Space opens that" {
  page_number = each(1..=8)
  title = book.pages[page_number - 1].title
  var window = Window.new(Game.at_cover(new_at(page_number).bookmark))
  expect window.text_after("")
    .contains("Space: open the book at page {page_number}, {title}    c: contents    q: quit")
  expect window.text_after(" ").contains("Page {page_number} of 8")
}

test "the top line has room for all that it says, and warns only after a failed save" {
  saving = each(Saving.all)
  warning = if saving is :failed { "Not saved " } else { "" }
  expect unwrapped(typed(5, "", saving).1.lines()[0])
    == "Page 5 of 8 Moves 0 The Tangled Orchard {warning}Glue ○○"
}

const hurried = "You hurry back to where you began. That counts as 25 moves."

test "b takes the worm to the start for 25 moves, and one undo takes that back" {
  (game, screen) = typed(1, "wwdwddsssb")
  expect game.board().pose.worm == Spot { side: :front, x: 0, y: 4 }
  expect game.board().pose.offsets == [3, -3] and screen.contains(each(hurried, "Moves 34 "))
  expect game_after(1, "wwdwddsssbu").bookmark == game_after(1, "wwdwddsss").bookmark
  expect moves_after(1, "wwdwddsssbu") == 9
}

test "b is refused at the start, with nothing to count or undo" {
  (keys, moves) = each(("b", 0), ("hb", 0), ("budbb", 26))
  expect screen_after(1, keys).contains("You're already where you began.")
  expect game_after(1, keys).news is :refused(_) and moves_after(1, keys) == moves
  expect screen_after(1, "bu").contains("nothing to undo") and moves_after(1, "dbbu") == 1
}

test "b works from right behind the start, and takes the place of a hint" {
  expect game_after(2, "wwd ass").board().pose.worm == Spot { side: :back, x: 0, y: 4 }
  expect screen_after(2, "wwd assh").contains(each("Moves 7 ", "Hint", "***"))

  (game, screen) = typed(2, "wwd asshb")
  expect game.board().pose.worm == Spot { side: :front, x: 0, y: 4 }
  expect screen.contains(each(hurried, "Moves 32 ")) and not screen.contains(each("Hint", "***"))
}

test "b saves keys, but earns no star" {
  keys = "wwd ssssssdddddwwSSbdddddddddddd"
  expect screen_after(2, keys).contains("You made it in 56 moves. The fewest possible is 44.")
  expect contents_after(2, "{keys} c")[1] == "2 The Watchtower 56 44"
}

test "b is refused where it would strand the worm, and the hints still lead on" {
  keys = "wdd wdddddwwdwwD"
  (game, screen) = typed(6, "{keys}b")
  expect screen.contains("You can't hurry back now: you'd be stranded where you began.")
  expect game.bookmark == game_after(6, keys).bookmark
  expect screen_after(6, "{keys}bh").contains("Hint: ")
}

test "b may leave a wing behind, so long as there's still a way" {
  expect screen_after(6, "wdwddddb").contains(hurried)
  expect screen_after(6, "wdwddddbh").contains("Hint: go to the stars")
}

test "the help explains b, and has room for all that it says" {
  rows = screen_after(1, "d?").lines().map(line => unwrapped(line))
  expect rows[18].ends_with("the page.")
  expect rows[19..] == [
    "",
    "Press b to hurry back to where you began. That counts as 25 moves.",
    "The back is drawn as if seen through the paper, so left is left on both sides.",
    "",
    "Space: back to the page",
  ]
}

test "away from a page, b is a key like any other" {
  expect typed(1, each("d?b", "d?bcbc", "dqb")) == typed(1, "d")
  screen = each("{to_crane} ", "{to_crane} r")
  expect typed(8, "{screen}b") == typed(8, "{screen}x")
}
