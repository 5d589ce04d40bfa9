// Draws the cover and the ending, on which the paper crane beats her wings.
import extra/tui { Frame, Style }
import ./book { PageNumber }
import ./layout { put_centered, screen_columns }
import ./sheet { Rgb, rgb }

// A pixel is half a character tall, which makes it about square.
const pixel_rows = 32

// How high the tip of the near wing is, in each picture of a wing beat.
const wing_tips = [0, 1, 4, 8, 12, 14, 12, 8, 4, 1]

data Point { x: Int, y: Int }

// One flat triangle of the folded paper.
data Facet { a: Point, b: Point, c: Point, color: Rgb }

fn facet(a: (Int, Int), b: (Int, Int), c: (Int, Int), color: u32) -> Facet {
  Facet {
    a: Point { x: a.0, y: a.1 },
    b: Point { x: b.0, y: b.1 },
    c: Point { x: c.0, y: c.1 },
    color: rgb(color),
  }
}

// The nearest facet comes first.
fn facets(wing_tip: Int) -> List<Facet> {
  [
    facet((33, 20), (41, 21), (52, wing_tip), 0xffb8b0),
    facet((41, 21), (49, 20), (52, wing_tip), 0xf58f88),
    facet((30, 20), (40, 19), (40, 28), 0xe8645e),
    facet((50, 20), (40, 19), (40, 28), 0xcf4a47),
    facet((19, 6), (22, 10), (11, 13), 0xcf4a47),
    facet((19, 6), (38, 21), (38, 26), 0xf58f88),
    facet((68, 7), (42, 21), (42, 26), 0xe8645e),
    facet((34, 20), (46, 20), (33, wing_tip + 2), 0xa83438),
  ]
}

// Which side of the line from `from` to `to` a pixel's middle is on, as -1, 0 or 1.
fn side_of(from: Point, to: Point, point: Point) -> Int {
  (across, down) = (2 * (point.x - from.x) + 1, 2 * (point.y - from.y) + 1)
  ((to.x - from.x) * down - (to.y - from.y) * across).sign()
}

fn Facet.contains(self, point: Point) -> Bool {
  sides = [side_of(@a, @b, point), side_of(@b, @c, point), side_of(@c, @a, point)]
  not (sides.has(1) and sides.has(-1))
}

fn color_at(paper: [Facet], x: Int, y: Int) -> tui.Color? {
  found = try paper.first_where(each => each.contains(Point { x, y }))
  found.color.color()
}

fn draw_crane(edit frame: Frame, top_row: Int, beat: Int) {
  paper = facets(wing_tips[beat.floor_mod(wing_tips.size)])
  for row in 0..pixel_rows / 2 {
    for x in 0..screen_columns {
      (glyph, style) = match (color_at(paper, x, 2 * row), color_at(paper, x, 2 * row + 1)) {
        (some(upper), some(lower)) if upper == lower => ("█", Style { color: upper })
        (some(upper), lower) => ("▀", Style { color: upper, background: lower else :usual })
        (none, some(lower)) => ("▄", Style { color: lower })
        (none, none) => continue
      }

      frame.put(x, top_row + row, glyph, style)
    }
  }
}

fn draw_plate(edit frame: Frame, title: Str, lines: [Str], keys: Str, beat: Int) {
  middle = screen_columns / 2
  put_centered(edit frame, middle, 0, title, Style { bold: true })
  draw_crane(edit frame, 2, beat)
  for at, line in lines { put_centered(edit frame, middle, 19 + at, line, Style {}) }
  put_centered(edit frame, middle, 23, keys, Style { color: :green, bold: true })
}

pub fn draw_cover(edit frame: Frame, page_number: PageNumber) {
  lines = [
    "You are a bookworm, and you've heard of a paper crane on the last page.",
    "But the book is old. Its bridges have slipped and its joints have come loose,",
    "and the only way through is to work its pages from both sides.",
  ]

  title = book.pages[page_number - 1].title
  draw_plate(
    edit frame,
    "B E T W E E N   T H E   P O P - U P   P A G E S",
    lines,
    "Space: open the book at page {page_number}, {title}    c: contents    q: quit",
    0,
  )
}

// `beat` counts the pictures of the wing beat.
pub fn draw_ending(edit frame: Frame, beat: Int) {
  lines = [
    "You climb onto her back, and find one last tab, which nobody has ever pulled.",
    "You pull it. Somewhere behind the page a pivot turns,",
    "and the paper crane carries you up and out of the book.",
  ]

  draw_plate(edit frame, "T H E   E N D", lines, "r: read it again    c: contents    q: quit", beat)
}
