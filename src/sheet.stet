// A picture that's built up in layers, so that a glyph can keep the color of what's beneath it.
import extra/tui { Frame, Style }

pub data Rgb { red: u8, green: u8, blue: u8 }

pub fn rgb(hex: u32) -> Rgb {
  Rgb { red: u8.wrap(hex >> 16), green: u8.wrap(hex >> 8), blue: u8.wrap(hex) }
}

pub fn Rgb.color(self) -> tui.Color { :rgb(@red, @green, @blue) }

// Two rows of glyphs. With no `paper`, what's beneath shows through, and a space draws nothing.
pub data Sprite { top: Str, bottom: Str, ink: Rgb, paper: Rgb? = none }

data Dot { glyph: Char = ' ', ink: Rgb = rgb(0), paper: Rgb = rgb(0) }

pub type Sheet { columns: u8, rows: u8, dots: List<Dot> } where dots.size == Int(columns) * rows

pub fn Sheet.new(columns: u8, rows: u8) -> Sheet {
  Sheet { columns, rows, dots: List.filled(Int(columns) * rows, Dot {}) }
}

// Leaves out whatever falls outside the sheet.
pub fn Sheet.write(edit self, column: Int, row: Int, text: Str, ink: Rgb, paper: Rgb? = none) {
  for at, glyph in text.char_list() {
    is_inside = 0 <= column + at < @columns and 0 <= row < @rows
    if not is_inside or (glyph == ' ' and paper is none) { continue }

    index = row * @columns + column + at
    @dots[index] = Dot { glyph, ink, paper: paper else @dots[index].paper }
  }
}

pub fn Sheet.stamp(edit self, column: Int, row: Int, sprite: Sprite) {
  @write(column, row, sprite.top, sprite.ink, sprite.paper)
  @write(column, row + 1, sprite.bottom, sprite.ink, sprite.paper)
}

pub fn Sheet.put_on(self, edit frame: Frame, column: Int, row: Int) {
  for at, dot in @dots {
    style = Style { color: dot.ink.color(), background: dot.paper.color() }
    frame.put(column + at % @columns, row + at / @columns, "{dot.glyph}", style)
  }
}
