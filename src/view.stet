// What the screen shows, and what each key does.
import extra/term_ui as ui
import extra/tui { Frame, Key, Mods, Run, Style }
import ./board { Pose }
import ./book
import ./game { Game }
import ./marks { marks_for }
import ./page { Direction, Side }
import ./picture { side_columns, side_rows }
import ./words

const spine_columns = 2
const screen_columns = 2 * side_columns + spine_columns
const screen_rows = side_rows + 6
const news_row = side_rows + 2

// This runs again after every key or timer, so it changes the game only inside a handler.
pub fn show(edit game: Game) {
  ui.intercept_keys(event => event is :key(key, mods) and handle_key(edit game, key, mods))
  ui.canvas((edit frame) => draw_centered(edit frame, game))
}

table direction_of(key: Key) -> Direction? {
  :up or :char('w') or :char('W')    => :up
  :down or :char('s') or :char('S')  => :down
  :left or :char('a') or :char('A')  => :left
  :right or :char('d') or :char('D') => :right
  else                               => none
}

// Returns false for a key that the game doesn't use, so that Ctrl-C and the like still work.
fn handle_key(edit game: Game, key: Key, mods: Mods) -> Bool {
  if mods is not :plain | :shift { return false }
  if direction_of(key) is some(direction) {
    is_pull = mods is :shift or key is :char('A'..='Z')
    game.act(if is_pull { :pull(direction) } else { :walk(direction) })
    return true
  }

  match key {
    :char(' ') | :enter => game.do_nearest_action()
    :char('u') | :backspace => game.undo()
    :char('r') => game.restart()
    :char('h') => game.ask_for_hint()
    :char('q') => ui.quit()
    else => return false
  }

  true
}

fn draw_centered(edit frame: Frame, game: Game) {
  if frame.columns < screen_columns or frame.rows < screen_rows {
    text = "The book needs {screen_columns} columns and {screen_rows} rows. Enlarge the window, or press q to quit."
    put_wrapped(edit frame, 0, 0, frame.columns, text, Style {})
    return
  }

  var screen = Frame.new((screen_columns, screen_rows))
  draw_page(edit screen, game)
  frame.put_frame((frame.columns - screen_columns) / 2, (frame.rows - screen_rows) / 2, screen)
}

fn put_wrapped(edit frame: Frame, column: Int, row: Int, columns: Size, text: Str, style: Style) {
  for at, runs in tui.wrap([Run { text, style }], columns) { frame.put_row(column, row + at, runs) }
}

fn put_centered(edit frame: Frame, middle: Int, row: Int, text: Str, style: Style) {
  frame.put(middle - text.char_count() / 2, row, text, style)
}

fn draw_page(edit frame: Frame, game: Game) {
  frame.put(1, 0, "Page {game.page_number} of {book.pages.size}", Style { dim: true })
  put_centered(edit frame, screen_columns / 2, 0, game.board.page.title, Style { bold: true })
  draw_glue(edit frame, game.board.pose)
  for side in Side.all { draw_side(edit frame, game, side) }
  for row in 0..side_rows { frame.put(side_columns, 2 + row, "▕▏", Style { dim: true }) }

  style = if game.news is :refused(_) { Style { color: :red, bold: true } } else { Style {} }
  put_wrapped(edit frame, 1, news_row, screen_columns - 2, words.news(game), style)
  if words.prompt(game) is some(prompt) {
    frame.put(1, news_row + 2, "Space: {prompt}", Style { color: :green, bold: true })
  }

  frame.put(
    1,
    news_row + 3,
    "arrows move/push  Shift+arrow pull  u undo  r restart  h hint  q quit",
    Style { dim: true },
  )
}

// Shows a full dot for each dab that the worm has, and an empty one for each that's in a joint.
fn draw_glue(edit frame: Frame, pose: Pose) {
  dots = "●".repeat(pose.glue) + "○".repeat(pose.fixings.count(fixing => fixing is :glued))
  if dots.is_empty() { return }
  text = "Glue {dots}"
  frame.put(screen_columns - 1 - text.char_count(), 0, text, Style { color: :yellow })
}

fn draw_side(edit frame: Frame, game: Game, side: Side) {
  column = Int(side) * (side_columns + spine_columns)
  is_here = game.board.pose.worm.side == side
  label = if is_here { " {side.name.upper_ascii()}: you are here " } else { "{side}" }
  style = Style { reverse: is_here, dim: not is_here }
  put_centered(edit frame, column + side_columns / 2, 1, label, style)
  marks = marks_for(game.board, game.news)
  picture.draw_side(game.board, side, game.facing, marks).put_on(edit frame, column, 2)
}
