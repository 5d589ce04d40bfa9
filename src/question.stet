// Draws the question that's asked before quitting, in the middle of a window of any size.
import extra/tui { Frame, Run, Style }
import ./book { PageNumber }

pub fn draw_question(edit frame: Frame, page_number: PageNumber) {
  lines = [
    Run { text: "Do you want to quit? Nothing is saved.", style: Style { bold: true } },
    Run { text: "Start with --page {page_number} to get back here." },
    Run { text: "y: quit    any other key: stay", style: Style { color: :green, bold: true } },
  ]

  rows = lines.flat_map(line => tui.wrap([line], frame.columns))
  top = max(frame.rows - rows.size, 0) / 2
  for at, runs in rows {
    columns = runs.sum(run => run.text.char_count())
    frame.put_row(max(frame.columns - columns, 0) / 2, top + at, runs)
  }
}
