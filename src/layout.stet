// The size of the book on the screen, and helpers to place text in it.
import extra/tui { Frame, Run, Style }

pub const screen_columns = 80
pub const screen_rows = 24

pub fn put_wrapped(
  edit frame: Frame,
  column: Int,
  row: Int,
  columns: Size,
  text: Str,
  style: Style,
) {
  for at, runs in tui.wrap([Run { text, style }], columns) { frame.put_row(column, row + at, runs) }
}

pub fn put_centered(edit frame: Frame, middle: Int, row: Int, text: Str, style: Style) {
  frame.put(middle - text.char_count() / 2, row, text, style)
}
