// Draws the table of contents, which says how far each page has been played.
import extra/tui { Frame, Style }
import ./book { PageNumber }
import ./bookmark { Bookmark, Progress }
import ./layout { put_centered, screen_columns, screen_rows }

const left_column = 5
const first_row = 5
const keys = "up/down choose  Space open the page  c back  q quit"

fn columns(lead: Str, title: Str, best: Str, fewest: Str, note: Str) -> Text {
  "{lead.pad_end(6)}{title.pad_end(24)}{best.pad_end(16)}{fewest.pad_end(10)}{note.pad_end(13)}"
}

fn describe_best(progress: Progress, fewest: Size) -> Text {
  best = progress.best else return "not finished"
  if best == fewest { "{best} *" } else { "{best}" }
}

pub fn draw_contents(edit frame: Frame, bookmark: Bookmark, chosen: PageNumber) {
  put_centered(edit frame, screen_columns / 2, 0, "C O N T E N T S", Style { bold: true })
  frame.put(left_column, first_row - 2, columns("", "", "Best", "Fewest", ""), Style { dim: true })
  for at, progress in bookmark.pages {
    is_chosen = at + 1 == chosen
    fewest = book.fewest_moves[at]
    line = columns(
      "{if is_chosen { " >" } else { "  " }} {at + 1}",
      book.pages[at].title,
      describe_best(progress, fewest),
      "{fewest}",
      if progress.trail.can_undo() { "in progress" } else { "" },
    )

    frame.put(left_column, first_row + 2 * at, line, Style { reverse: is_chosen })
  }

  put_centered(edit frame, screen_columns / 2, screen_rows - 1, keys, Style { dim: true })
}
