// Passes on each key, runs the timers, and draws the screen that's in front.
import extra/term_ui as ui
import extra/tui { Frame, Style }
import ./autosave { Saving }
import ./contents
import ./crane
import ./game { Game }
import ./keys { handle_key }
import ./layout { put_wrapped, screen_columns, screen_rows }
import ./legend
import ./question
import ./page_screen

const slide_beat = 45ms
const wing_beat = 120ms

// This runs again after every key or timer, so it changes the game only inside a handler. Returns
// whether it took a key.
pub fn show(edit game: Game, saving: Saving) -> Bool {
  var took_key = false
  ui.intercept_keys(event => {
    took_key = match event {
      // Some terminals send Backspace as Ctrl-H.
      :key(:char('h'), :ctrl) => handle_key(edit game, :backspace, :plain)
      :key(key, mods) => handle_key(edit game, key, mods)
      else => false
    }

    took_key
  })

  if game.lag > 0 and ui.every("slide", slide_beat) { game.advance_slide() }

  // The timer's only job is to make the view run again.
  if game.stage is :ending { _ = ui.every("wings", wing_beat) }
  time = ui.elapsed()
  ui.canvas((edit frame) => draw_screen_in_front(edit frame, game, saving, time))
  took_key
}

fn draw_screen_in_front(edit frame: Frame, game: Game, saving: Saving, time: Duration) {
  number = game.page_number()
  match game.screen_in_front() {
    :question => question.draw_question(edit frame, number, saving)
    :contents(chosen) => centered(
      edit frame,
      (edit inner) => contents.draw_contents(edit inner, game.bookmark, chosen),
    )
    :page => centered(edit frame, (edit inner) => page_screen.draw_page(edit inner, game, saving))
    :help => centered(edit frame, (edit inner) => legend.draw_help(edit inner))
    :cover => centered(edit frame, (edit inner) => crane.draw_cover(edit inner, number))
    :ending => centered(
      edit frame,
      (edit inner) => crane.draw_ending(edit inner, time.ms() / wing_beat.ms()),
    )
  }
}

// Draws the book in the middle of the window, or a notice if there's no room for it.
fn centered(edit frame: Frame, draw: fn(edit Frame)) {
  if frame.columns < screen_columns or frame.rows < screen_rows {
    text = "The book needs {screen_columns} columns and {screen_rows} rows. Enlarge the window, or press q to quit."
    put_wrapped(edit frame, 0, 0, frame.columns, text, Style {})
    return
  }

  var inner = Frame.new((screen_columns, screen_rows))
  draw(edit inner)
  frame.put_frame((frame.columns - screen_columns) / 2, (frame.rows - screen_rows) / 2, inner)
}
