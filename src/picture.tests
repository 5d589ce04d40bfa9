import colors { ColorSupport }
import extra/tui { Frame }
import ./book
import ./dots { Dot, read_dots }
import ./game
import ./playing { played, reachable_by }
import /test/routes { to_tab }

// Returns the two rows of one cell, with a slash between them.
fn glyphs_at(board: Board, side: Side, x: Size, y: Size) -> Text {
  var frame = Frame.new((cell_columns, cell_rows))
  draw_side(game.showing(board), side).put_on(edit frame, -x * cell_columns, -y * cell_rows)
  frame.text().lines().map(line => line.pad_end(cell_columns)).join("/")
}

test "a bridge and its strip are drawn one step further on after a push" {
  before = played(1, to_tab)
  after = played(1, "{to_tab}s")
  expect glyphs_at(before, :front, 5, 5) == "┬┬┬/┴┴┴"
    and glyphs_at(after, :front, 5, 4) == "┬┬┬/┴┴┴"
  expect glyphs_at(after, :front, 5, 5).contains("╎")
  expect glyphs_at(before, :back, 5, 3).contains("╎") and glyphs_at(after, :back, 5, 3) == "▏ ▕/▏ ▕"
}

test "the worm is on one side, and shows through on the other" {
  expect glyphs_at(played(1, ""), :front, 0, 4).starts_with("o-o")
  expect glyphs_at(played(1, ""), :back, 0, 4).starts_with("°")
}

test "without color, a slot across paper doesn't look like a slot across a drop" {
  board = played(2, "")
  expect glyphs_at(board, :back, 6, 6) != glyphs_at(board, :back, 8, 1)
}

test "a pivot is only on the back" {
  expect glyphs_at(played(1, ""), :back, 4, 4) == "╭┬╮/╰┴╯"
  expect not glyphs_at(played(1, ""), :front, 4, 4).contains("╭")
}

test "a piece has its color's initial on both sides" {
  expect glyphs_at(played(1, ""), :front, 7, 5) == "┬B┬/┴┴┴"
  expect glyphs_at(played(1, ""), :back, 5, 7) == "▏B▕/▏ ▕"
}

// Returns the column and row at which this letter is drawn.
fn find_letter(board: Board, side: Side, letter: Str) -> (Int, Int)? {
  var frame = Frame.new((side_columns, side_rows))
  draw_side(game.showing(board), side).put_on(edit frame, 0, 0)
  for row, line in frame.text().lines() {
    if line.cut_text(letter) is (before, some(_)) { return (before.char_count(), row) }
  }

  none
}

test "scenery and its strip are always drawn the same distance apart" {
  set_time_limit(120s)
  page = book.pages[each(0..book.pages.size)]
  var distances = Map<Text, (Int, Int)>()
  for board in reachable_by(page, pose => pose.offsets) {
    for piece in page.pieces {
      // The worm may hide a letter, and a tab has none.
      letter = piece.color.name[..1].upper_ascii()
      front = find_letter(board, :front, letter) else continue
      back = find_letter(board, :back, letter) else continue
      distance = (front.0 - back.0, front.1 - back.1)
      expect distances.get_or_insert(letter, distance) == distance
    }
  }

  expect distances.size == page.pieces.count(piece => piece.scenery is not :tab | :strip)
}

test "an arrow points its own way, and a tab shows the ways that it slides" {
  (direction, glyph) =
    each((Direction.up, "↑"), (Direction.down, "↓"), (Direction.left, "←"), (Direction.right, "→"))
  arrow = sprites.arrow(direction)
  expect (arrow.top + arrow.bottom).replace(glyph, "").is_blank()
    and (arrow.top + arrow.bottom).contains(glyph)
  expect glyphs_at(played(1, ""), :front, 3, 2) == "┌▲┐/└▼┘"
  expect glyphs_at(played(4, ""), :front, 10, 7) == "┌─┐/◄─►"
}

// Returns the sheet row by row.
fn read_sheet(sheet: Sheet) -> List<List<Dot>> {
  var frame = Frame.new((side_columns, side_rows))
  sheet.put_on(edit frame, 0, 0)
  read_dots(frame)
}

// Returns what a terminal with this palette is sent for the color.
fn code_of(color: tui.Color, palette: ColorSupport) -> Text {
  tui.format_runs([tui.Run { text: "x", style: tui.Style { color } }], palette)
}

test "with 16 colors, the top of a yellow tower and its slot show on paper" {
  (page_number, x, y, glyph) = each((7, 8, 1, '▀'), (3, 8, 4, '╎'), (3, 8, 5, '╎'))
  side = read_sheet(draw_side(game.showing(played(page_number, "")), :front))
  dot = side[y * cell_rows + 1][x * cell_columns + 1]
  expect dot.glyph == glyph and code_of(dot.ink, :ansi16) != code_of(dot.paper, :ansi16)
}

// Whether, in this palette, this has any color other than the one that fills most of `ground`.
fn Dot.shows_against(self, ground: Dot, palette: ColorSupport) -> Bool {
  is_hole = ground.glyph is '▟' | '█' | '▙' | '▜' | '▛'
  under = code_of(if is_hole { ground.ink } else { ground.paper }, palette)
  (@glyph != ' ' and code_of(@ink, palette) != under)
    or (@glyph != '█' and code_of(@paper, palette) != under)
}

test "with few colors, every bit of a piece or a slot shows against the ground" {
  set_time_limit(120s)
  boards = reachable_by(book.pages[each(0..book.pages.size)], pose => pose.offsets)
  palettes: [ColorSupport] = [:ansi16, :ansi256]
  for side in Side.all {
    var bare = Painter { side, sheet: Sheet.new(side_columns, side_rows) }
    bare.draw_terrain(boards[0])
    ground = read_sheet(bare.sheet)
    for board in boards {
      for row, dots in read_sheet(draw_side(game.showing(board), side)) {
        for column, dot in dots {
          under = ground[row][column]
          expect dot == under or palettes.all(palette => dot.shows_against(under, palette))
        }
      }
    }
  }
}
