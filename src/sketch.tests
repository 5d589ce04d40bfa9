import ./book

test "a map gives both sides their terrain" {
  moat = book.pages[0]
  expect moat.start == Spot { side: :front, x: 0, y: 4 }
  expect moat.goal == Spot { side: :front, x: 12, y: 4 }
  expect moat.terrain_at(Spot { side: :front, x: 0, y: 0 }) == :wall
  expect moat.terrain_at(Spot { side: :back, x: 0, y: 0 }) == :paper
  expect moat.terrain_at(Spot { side: :front, x: 5, y: 5 }) == :gap
  expect moat.terrain_at(Spot { side: :back, x: 4, y: 4 }) == :firm_pivot
  expect moat.terrain_at(Spot { side: :front, x: each(-1, 13), y: 4 }) == :edge
}

test "a letter's cells on both sides make one piece" {
  bridge = book.pages[0].pieces[1]
  expect bridge.color == :blue and bridge.parts.size == 7
  expect bridge.parts.count(part => part.kind is :bridge and part.side is :front) == 3
  expect bridge.parts.count(part => part.kind is :strip and part.side is :back) == 4
  expect book.pages[0].pieces[0].parts.has(Part { kind: :tab, side: :front, x: 3, y: 2 })
}
