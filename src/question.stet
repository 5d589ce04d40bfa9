// Draws the question that's asked before quitting, in the middle of a window of any size.
import extra/tui { Frame, Run, Style }
import ./autosave { Saving }
import ./book { PageNumber }

fn asking(news: Str) -> Run {
  Run { text: "Do you want to quit? {news}", style: Style { bold: true } }
}

pub fn draw_question(edit frame: Frame, page_number: PageNumber, saving: Saving) {
  var lines: List<Run> = match saving {
    :done => [asking("Your place is kept.")]
    :under_way => [asking("Still saving.")]
    :failed => [
      asking("Nothing is saved."),
      Run { text: "Start with --page {page_number} to get back here." },
    ]
  }

  lines.push(Run {
    text: "y: quit    any other key: stay",
    style: Style { color: :green, bold: true },
  })

  rows = lines.flat_map(line => tui.wrap([line], frame.columns))
  top = max(frame.rows - rows.size, 0) / 2
  for at, runs in rows {
    columns = runs.sum(run => run.text.char_count())
    frame.put_row(max(frame.columns - columns, 0) / 2, top + at, runs)
  }
}
