import ./book

test "a map gives both sides their terrain" {
  moat = book.pages[0]
  expect moat.start == Spot { side: :front, x: 0, y: 4 }
  expect moat.goal == Spot { side: :front, x: 12, y: 4 }
  expect moat.terrain_at(Spot { side: :front, x: 0, y: 0 }) == :wall
  expect moat.terrain_at(Spot { side: :back, x: 0, y: 0 }) == :paper
  expect moat.terrain_at(Spot { side: :front, x: 5, y: 5 }) == :gap
  expect moat.terrain_at(Spot { side: :back, x: 4, y: 4 }) == :firm_pivot
  expect moat.terrain_at(Spot { side: :front, x: each(-1, 13), y: 4 }) == :edge
}

test "a letter's cells on both sides make one piece" {
  bridge = book.pages[0].pieces[1]
  expect bridge.color == :blue and bridge.parts.size == 7
  expect bridge.parts.count(part => part.kind is :bridge and part.side is :front) == 3
  expect bridge.parts.count(part => part.kind is :strip and part.side is :back) == 4
  expect book.pages[0].pieces[0].parts.has(Part { kind: :tab, side: :front, x: 3, y: 2 })
}

test "each cell of a page has a terrain of its own" {
  var page = copy book.pages[0]
  cells = read_cells("{".".repeat(4 * width + 1)}\n".repeat(height))
  for at in 0..cells.size {
    page.terrain = [:paper; 2 * height * width]
    page.terrain[at] = :wall
    expect cells.filter(cell => page.terrain_at(cell.spot()) is :wall) == [cells[at]]
  }
}

test "a pivot is a part of the page that stops pieces, and a flap is a part of its first piece" {
  page = book.pages[each(0..book.pages.size)]
  for joint in page.joints {
    if joint.link.reverses {
      terrain = page.terrain_at(Spot { side: :back, x: joint.x, y: joint.y })
      expect terrain == if joint.starts_as is :firm { :firm_pivot } else { :loose_pivot }
    } else {
      expect page.pieces[joint.link.first].parts.has(Part {
        kind: :flap,
        side: :back,
        x: joint.x,
        y: joint.y,
      })
    }
  }
}
