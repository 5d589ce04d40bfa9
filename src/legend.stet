// Draws the help, which shows each thing that's on a page and says what it does.
import extra/tui { Frame, Style }
import ./board { Action }
import ./layout { put_centered, put_wrapped, screen_columns, screen_rows }
import ./page { PartKind }
import ./sheet { Sheet, Sprite }
import ./sprites

data Entry { layers: List<Sprite>, text: Str }

fn part(kind: PartKind) -> Sprite { sprites.part(kind, :vertical, :blue, false) }

fn entries() -> List<Entry> {
  [
    Entry {
      layers: [sprites.worm_head, sprites.worm_body(:right)],
      text: "You. Walk with the arrows, or with w, a, s and d.",
    },
    Entry {
      layers: [part(:tab)],
      text: "A tab. Walk into it to push. Shift and an arrow, or Space, pulls it.",
    },
    Entry {
      layers: [sprites.terrain(:hole, :back, :castle, false)],
      text: "A hole, which is dark from the front. Space takes you through it.",
    },
    Entry { layers: [part(:tower)], text: "A tower stands in your way until you slide it aside." },
    Entry { layers: [part(:bridge)], text: "Bridges and wings carry you over water and sky." },
    Entry {
      layers: [part(:strip)],
      text: "A strip moves the scenery of its own color. You can walk along it.",
    },
    Entry {
      layers: [sprites.joint(true, :firm)],
      text: "A pivot makes the strips beside it move in opposite directions.",
    },
    Entry {
      layers: [part(:flap), sprites.joint(false, :firm)],
      text: "A flap makes the strips beside it move together.",
    },
    Entry {
      layers: [sprites.joint(true, :unglued)],
      text: "A loose joint (○) does nothing. Stand on it, and Space glues it.",
    },
    Entry {
      layers: [sprites.joint(true, :glued)],
      text: "A glued joint (●). Space peels it, and you get the glue back.",
    },
    Entry {
      layers: [sprites.cross],
      text: "A jam. If one piece can't move, nothing that's linked to it does.",
    },
    Entry { layers: [sprites.page_corner], text: "The page's corner. Reach it to turn the page." },
  ]
}

pub fn draw_help(edit frame: Frame) {
  put_centered(edit frame, screen_columns / 2, 0, "How a pop-up page works", Style { bold: true })
  for at, entry in entries() {
    column = 1 + at / 6 * 40
    row = 2 + at % 6 * 3
    var sheet = Sheet.new(3, 2)
    sheet.stamp(0, 0, sprites.terrain(:paper, :front, :castle, false))
    for layer in entry.layers { sheet.stamp(0, 0, layer) }
    sheet.put_on(edit frame, column, row)
    put_wrapped(edit frame, column + 4, row, 35, entry.text, Style {})
  }

  hurry = "Press b to hurry back to where you began. That counts as {Action.hurry.cost()} moves."
  put_centered(edit frame, screen_columns / 2, screen_rows - 4, hurry, Style {})
  note = "The back is drawn as if seen through the paper, so left is left on both sides."
  put_centered(edit frame, screen_columns / 2, screen_rows - 3, note, Style {})
  put_centered(edit frame, screen_columns / 2, screen_rows - 1, "Space: back to the page", Style {
    dim: true,
  })
}
