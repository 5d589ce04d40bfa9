// Walking, pushing, pulling and crawling: their keys, and the words for what they do.
import ../book { PageNumber }
import ../game { new_at }
import ../marks { marks_for }
import ../page { Direction }
import ./window {
  down_arrow, game_after, moves_after, screen_after, unwrapped, words_after, worm_body,
}
import /test/routes { to_tab }

test "each arrow and letter walks its own way, and pulls with Shift" {
  (direction, letter, code) = each(
    (Direction.up, "w", "A"),
    (Direction.down, "s", "B"),
    (Direction.right, "d", "C"),
    (Direction.left, "a", "D"),
  )

  worm = game_after(1, "d").board().pose.worm
  expect game_after(1, "d" + each(letter, "\x1b[{code}")).board().pose.worm
    == worm.toward(direction)

  // These keys lead to where a tab can be pulled that way.
  (page_number, to_pull): (PageNumber, Text) = match direction {
    :up => (1, "{to_tab}s")
    :down => (1, "ddwd")
    :right => (4, "wddddddddAAsddw")
    :left => (4, "wdddddddd")
  }

  var pulled = copy game_after(page_number, to_pull).board()
  expect pulled.act(:pull(direction)) is :slid(0, _)
  key = each(letter.upper_ascii(), "\x1b[1;2{code}")
  expect game_after(page_number, to_pull + key).board() == pulled
}

test "the worm faces the way that it last walked, even after b" {
  (keys, body) = each(("d", "▚▄▛"), ("dw", "▝█▘"), ("dwa", "▜▄▞"), ("dwab", "▜▄▞"))
  expect worm_body(screen_after(1, keys)) == body
}

test "a walk that's refused still turns the worm, and is no move" {
  expect words_after(1, "a") == "You stop at the edge of the page."
  expect moves_after(1, "a") == 0 and worm_body(screen_after(1, "a")) == "▜▄▞"
}

test "Space, Shift and a capital all pull" {
  expect screen_after(1, "{to_tab}s").contains("Space: pull the tab up")
  shift_up = "\x1b[1;2A"
  expect game_after(1, "{to_tab}s{each(" ", "W", shift_up)}").board().pose.offsets == [0, 0]
}

test "Space crawls through a hole" {
  expect screen_after(2, "dww").contains("Space: crawl through the hole")
  expect screen_after(2, "dww ").contains("BACK: you are here")
}

test "Enter does what Space does" {
  expect game_after(2, "dww\r").board().pose.worm.side is :back
}

test "a key does what its letter does, in each way that terminals send it" {
  (letter, code) = each(
    ("w", each("\x1b[A", "\x1bOA")),
    ("s", each("\x1b[B", "\x1bOB")),
    ("d", each("\x1b[C", "\x1bOC")),
    ("a", each("\x1b[D", "\x1bOD")),
    ("W", each("\x1b[1;2A", "\x1b[a")),
    ("S", each("\x1b[1;2B", "\x1b[b")),
    ("D", each("\x1b[1;2C", "\x1b[c")),
    ("A", each("\x1b[1;2D", "\x1b[d")),
    (" ", each("\r", "\x1bOM")),
    ("u", each("\x7f", "\x08")),  // Some terminals send Backspace as Ctrl-H.
  )

  expect game_after(1, "{to_tab}s{code}") == game_after(1, "{to_tab}s{letter}")
}

test "a key that the game doesn't use changes nothing" {
  expect game_after(1, each("x", "\t", "\x1bd", "\x1b[1;5C")) == new_at(1)
}

test "a push says how each piece moved" {
  expect screen_after(1, to_tab + each("s", down_arrow))
    .contains("The red tab slides down, the blue bridge up.")
}

test "the first push goes as README.md shows" {
  rows = screen_after(1, "ddwwwds").lines().map(line => unwrapped(line))
  expect rows[0].contains("Moves 7 ")
  expect rows[20..23]
    == ["The red tab slides down, the blue bridge up.", "", "Space: pull the tab up"]
}

test "a refusal says why" {
  expect screen_after(1, "{to_tab}ssss")
    .contains("Nothing moves: the red tab is at the end of its slot.")
  expect screen_after(1, "{to_tab}ssss").contains("▀▄▀")
  expect screen_after(1, "ddwwd").contains("The red tab only slides up and down.")
  expect screen_after(4, "wddddddddsdw").contains("The red tab only slides left and right.")
  expect screen_after(1, "ddddd").contains("You stop at the water.")
  expect screen_after(1, " ").contains("There's no tab to pull")
}

test "a piece that's pulled both ways is named, and has both arrows" {
  expect screen_after(5, "ddwds").contains("Nothing moves: the blue tower is pulled both ways")
  game = game_after(5, "ddwds")
  on_tower =
    marks_for(game.board(), game.news).filter(mark => mark.spot.side is :front and mark.spot.x == 5)
  expect on_tower.map(mark => mark.kind) == [:arrow(:up), :arrow(:down)]
}

test "a piece that's in the way is named, with the side that it's on" {
  screen = screen_after(7, "dd wwwdddaasss ddddwwwwa waDssDddddWW")
  expect screen.contains("the yellow strip would run into the blue strip, on the back.")
}
