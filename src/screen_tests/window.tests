// Helpers for the tests in this folder, which type keys and read the screen. Each of its other
// files has one subject.
import extra/term_ui as ui
import extra/tui { Frame }
import ../autosave { Saving }
import ../book { PageNumber }
import ../game { Game, new_at }
import ../view

pub const down_arrow = "\x1b[B"

// Runs the view on a game, with no terminal.
pub data Window { game: Game, session: ui.Session }

pub fn Window.new(take game: Game, size: (Int, Int) = (80, 24)) -> Window {
  Window { game, session: ui.Session.new(size) }
}

// Types the keys, and returns what the window then shows.
pub fn Window.frame_after(edit self, keys: Str, saving: Saving = :done) -> Frame {
  @session.send_keys(keys)
  @session.render((edit provider) => with ui.View = edit provider {
    _ = view.show(edit @game, saving)
  })
}

pub fn Window.text_after(edit self, keys: Str, saving: Saving = :done) -> Text {
  @frame_after(keys, saving).text()
}

// Returns the game and the text on the screen after these keys are typed on this page of a new
// book.
pub fn typed(page_number: PageNumber, keys: Str, saving: Saving = :done) -> (Game, Text) {
  var window = Window.new(new_at(page_number))
  text = window.text_after(keys, saving)
  (window.game, text)
}

pub fn screen_after(page_number: PageNumber, keys: Str) -> Text { typed(page_number, keys).1 }
pub fn game_after(page_number: PageNumber, keys: Str) -> Game { typed(page_number, keys).0 }

// Returns the count on the top line.
pub fn moves_after(page_number: PageNumber, keys: Str) -> Int? {
  (try screen_after(page_number, keys).lines()[0].cut_text("Moves ").1).cut(' ').0.to_int()
}

// Returns the words under the page, on one line.
pub fn words_after(page_number: PageNumber, keys: Str) -> Text {
  unwrapped(screen_after(page_number, keys).lines()[20..22].join(" "))
}

// Returns what's drawn under the worm's spectacles.
pub fn worm_body(screen: Str) -> Text {
  rows = screen.lines()
  row = rows.find_where(line => line.contains("o-o")) else panic("there's no worm")
  column = rows[row].cut_text("o-o").0.char_count()
  rows[row + 1].char_list()[column..column + 3].map(glyph => "{glyph}").join("")
}

// Returns the pages' lines in the contents, with single spaces between their words.
pub fn contents_after(page_number: PageNumber, keys: Str) -> List<Text> {
  screen_after(page_number, keys)
    .lines()
    .filter(line => line.contains("The "))
    .map(line => unwrapped(line))
}

// Whether these keys end the game.
pub fn quits(take game: Game, keys: Str) -> Bool {
  var window = Window.new(game)
  _ = window.frame_after(keys)
  window.session.has_quit()
}

// Puts the rows of a screen on one line, so that a sentence can be found however it's wrapped.
pub fn unwrapped(screen: Str) -> Text { screen.words().list().join(" ") }
