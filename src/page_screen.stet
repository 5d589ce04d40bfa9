// Draws the open book: the two sides of the page, and the words around them.
import extra/tui { Frame, Style }
import ./autosave { Saving }
import ./board { Pose }
import ./book
import ./game { Game }
import ./layout { put_centered, put_wrapped, screen_columns }
import ./page { Side }
import ./picture { side_columns, side_rows }
import ./words

const spine_columns = 2
const moves_column = 15
const warning_column = 57
const alarm = Style { color: :red, bold: true }
const news_row = side_rows + 2
const keys = "arrows move  Shift pull  u undo  r restart  h hint  c contents  ? help  q quit"

pub fn draw_page(edit frame: Frame, game: Game, saving: Saving) {
  frame.put(1, 0, "Page {game.page_number()} of {book.pages.size}", Style { dim: true })
  frame.put(moves_column, 0, "Moves {game.trail().moves}", Style {})
  put_centered(edit frame, screen_columns / 2, 0, game.board().page.title, Style { bold: true })
  if saving is :failed { frame.put(warning_column, 0, "Not saved", alarm) }
  draw_glue(edit frame, game.board().pose)
  for side in Side.all { draw_side(edit frame, game, side) }
  for row in 0..side_rows { frame.put(side_columns, 2 + row, "▕▏", Style { dim: true }) }

  style = if game.news is :refused(_) { alarm } else { Style {} }
  put_wrapped(edit frame, 1, news_row, screen_columns - 2, words.news(game), style)
  if words.prompt(game) is some(prompt) {
    frame.put(1, news_row + 2, "Space: {prompt}", Style { color: :green, bold: true })
  }

  frame.put(1, news_row + 3, keys, Style { dim: true })
}

// Shows a full dot for each dab that the worm has, and an empty one for each that's in a joint.
fn draw_glue(edit frame: Frame, pose: Pose) {
  dots = "●".repeat(pose.glue) + "○".repeat(pose.fixings.count(fixing => fixing is :glued))
  if dots.is_empty() { return }
  text = "Glue {dots}"
  frame.put(screen_columns - 1 - text.char_count(), 0, text, Style { color: :yellow })
}

fn draw_side(edit frame: Frame, game: Game, side: Side) {
  column = Int(side) * (side_columns + spine_columns)
  is_here = game.board().pose.worm.side == side
  label = if is_here { " {side.name.upper_ascii()}: you are here " } else { "{side}" }
  style = Style { reverse: is_here, dim: not is_here }
  put_centered(edit frame, column + side_columns / 2, 1, label, style)
  picture.draw_side(game, side).put_on(edit frame, column, 2)
}
