// The screen's layout, the window's size and what moves by itself. The tests of what each key does
// are in screen_tests/.
import ./game { new_at }
import ./screen_tests/window { Window, game_after, screen_after, typed, unwrapped }
import /test/routes { to_crane }

// Returns the column in which this text starts on this row of the screen.
fn column_of(frame: Frame, row: Size, text: Str) -> Int {
  frame.text().lines()[row].cut_text(text).0.char_count()
}

test "a page opens with its title, its story and the keys" {
  expect screen_after(1, "").contains(each("The Moat", "slipped downstream", "FRONT", "q quit"))
}

test "the top line has room for all that it says, and warns only after a failed save" {
  saving = each(Saving.all)
  warning = if saving is :failed { "Not saved " } else { "" }
  expect unwrapped(typed(5, "", saving).1.lines()[0])
    == "Page 5 of 8 Moves 0 The Tangled Orchard {warning}Glue ○○"
}

test "a screen of any size can be drawn" (columns: u8, rows: u8) {
  var window = Window.new(new_at(1), (Int(columns), Int(rows)))
  expect window.text_after("").contains("The Moat") == (columns >= 80 and rows >= 24)
}

test "a larger window has the book in its middle" {
  var window = Window.new(new_at(1))
  book_rows = window.text_after("d").split('\n').map(row => row.pad_end(80))
  window.session.resize((101, 31))
  blank = " ".repeat(101)
  expect window.text_after("").split('\n').map(row => row.pad_end(101))
    == List.filled(3, blank)
      + book_rows.map(row => " ".repeat(10) + row + " ".repeat(11))
      + List.filled(4, blank)
}

test "a window that's a column or a row too small has only a notice" {
  var window = Window.new(new_at(1))
  _ = window.frame_after("d")
  window.session.resize(each((79, 24), (80, 23)))
  expect unwrapped(window.text_after(""))
    == "The book needs 80 columns and 24 rows. Enlarge the window, or press q to quit."
}

test "the keys still work in a window that's too small" {
  var window = Window.new(new_at(1), (60, 10))
  expect window.text_after("d").contains("Enlarge the window")
  expect window.game.board() == game_after(1, "d").board()
}

test "a slide is shown a third at a time, in step on both sides" {
  var window = Window.new(new_at(4))
  window.session.send_keys("wddddddddA")
  for thirds in 1..=3 {
    frame = window.frame_after("")
    expect column_of(frame, 12, "┬B┬") == 4 * 3 + thirds
    expect column_of(frame, 12, "▔▔▔") == 41 + 2 * 3 + thirds
    window.session.advance(slide_beat)
  }

  expect window.game.lag == 0
}

test "the crane beats her wings at the ending" {
  var window = Window.new(game_after(8, "{to_crane} "))
  first = window.text_after("")
  window.session.advance(3 * wing_beat)
  expect first.contains("T H E   E N D") and window.text_after("") != first
}
