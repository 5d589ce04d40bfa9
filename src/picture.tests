import extra/tui { Frame }
import ./game
import ./playing { played }

// Returns the two rows of one cell, with a slash between them.
fn glyphs_at(board: Board, side: Side, x: Size, y: Size) -> Text {
  var frame = Frame.new((cell_columns, cell_rows))
  draw_side(game.showing(board), side).put_on(edit frame, -x * cell_columns, -y * cell_rows)
  frame.text().lines().map(line => line.pad_end(cell_columns)).join("/")
}

test "a bridge and its strip are drawn one step further on after a push" {
  before = played(1, "ddwwwd")
  after = played(1, "ddwwwds")
  expect glyphs_at(before, :front, 5, 5) == "┬┬┬/┴┴┴"
    and glyphs_at(after, :front, 5, 4) == "┬┬┬/┴┴┴"
  expect glyphs_at(after, :front, 5, 5).contains("╎")
  expect glyphs_at(before, :back, 5, 3).contains("╎") and glyphs_at(after, :back, 5, 3) == "▏ ▕/▏ ▕"
}

test "the worm is on one side, and shows through on the other" {
  expect glyphs_at(played(1, ""), :front, 0, 4).starts_with("o-o")
  expect glyphs_at(played(1, ""), :back, 0, 4).starts_with("°")
}

test "a pivot is only on the back" {
  expect glyphs_at(played(1, ""), :back, 4, 4) == "╭┬╮/╰┴╯"
  expect not glyphs_at(played(1, ""), :front, 4, 4).contains("╭")
}

test "a piece has its color's initial on both sides" {
  expect glyphs_at(played(1, ""), :front, 7, 5) == "┬B┬/┴┴┴"
  expect glyphs_at(played(1, ""), :back, 5, 7) == "▏B▕/▏ ▕"
}
