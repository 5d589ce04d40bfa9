// Helps the tests of drawing to read a frame.
import extra/tui { Frame }

// One character on the screen.
pub data Dot { glyph: Char, ink: tui.Color, paper: tui.Color }

// Returns the frame row by row.
pub fn read_dots(frame: Frame) -> List<List<Dot>> {
  frame.runs().map(runs => runs.flat_map(run => {
    run.text.char_list()
      .map(glyph => Dot { glyph, ink: run.style.color, paper: run.style.background })
  }))
}
