import ./page { Axis, Part, Side }
import ./sketch { Sketch, flap, piece, pivot }

// The pieces a, b and c have bridges on one row of the front, and d has a tower below that row.
const workshop = Sketch {
  map: """
    @@**...................... ~~~~~~~~~~~~~~~~~~~~~~~~~~
    ##...a.b.....c............ ~~~~~a~a~a~a~a~~~~~~~~~~~~
    ...............d.......... ~~~~~~~1~~~~~2~~~~~~~~~~~~
    .......................... ~~~~~b~b~b~b~b~~~~~~~~~~~~
    .......................... ~~~~~~~~~3~~~~~~~~~~~~~~~~
    .......................... ~~~~~c~c~c~c~c~~~~~~~~~~~~
    .......................... ~~~~~~~~~~~~~~~~~~~~~~~~~~
    .......................... ~~~~~~~~~~~~~~~~~~~~~~~~~~
    .......................... ~~~~~~~~~~~~~~~~~~~~~~~~~~
    """,
  pieces: [
    piece(:bridge, :horizontal, -2, 2),
    piece(:bridge, :horizontal, -2, 2),
    piece(:bridge, :horizontal, -1, 1),
    piece(:tower, :vertical, -1, 0),
  ],
  joints: [pivot('a', 'b', :unglued), flap('a', 'b', :unglued), pivot('b', 'c', :unglued)],
}.to_page()

const apart: List<Fixing> = [:unglued, :unglued, :unglued]
const pivots: List<Fixing> = [:glued, :unglued, :firm]

test "one pull moves a chain of pivots in alternate directions" {
  motion = slide(workshop, [0, 0, 0, 0], pivots, 0, -1)
  expect motion == Motion { steps: [-1, 1, -1, 0], offsets: [-1, 1, -1, 0] }
}

test "a joint that isn't glued passes nothing on" {
  expect slide(workshop, [0, 0, 0, 0], apart, 1, 1).offsets == [0, 1, 0, 0]
}

test "a piece may move into the cell that a linked piece is leaving" {
  expect slide(workshop, [0, 0, 0, 0], [:unglued, :glued, :unglued], 1, -1).offsets
    == [-1, -1, 0, 0]
}

test "the end of a distant piece's slot stops the pull" {
  expect slide(workshop, [0, 0, -1, 0], pivots, 0, -1) fails Jam {
    steps: [-1, 1, -1, 0],
    cause: :end_of_slot(2),
  }
}

test "a wall stops the pull" {
  expect slide(workshop, [-1, 0, 0, 0], apart, 0, -1) fails Jam {
    cause: :hits_page(0, Spot { side: :front, x: 0, y: 1 }),
    ..,
  }
}

test "a piece of another mechanism stops the pull" {
  expect slide(workshop, [0, 0, 0, -1], apart, 2, 1) fails Jam {
    cause: :hits_piece(2, 3, Spot { side: :front, x: 7, y: 1 }),
    ..,
  }
}

test "two pieces can't swap places" {
  expect slide(workshop, [0, 0, 0, 0], pivots, 0, 1) fails Jam { cause: :hits_piece(0, 1, _), .. }
}

test "two pieces can't swap places on either side, along either axis" {
  side = each(Side.all)
  (axis, x, y) = each((Axis.horizontal, 10, 7), (Axis.vertical, 9, 8))
  var page = copy workshop
  page.pieces[0].parts = [Part { kind: :strip, side, x: 9, y: 7 }]
  page.pieces[1].parts = [Part { kind: :strip, side, x, y }]
  for edit piece in page.pieces { piece.axis = axis }
  expect slide(page, [0, 0, 0, 0], [:glued, :unglued, :unglued], 0, 1) fails Jam {
    cause: :hits_piece(0, 1, spot),
    ..,
  } and spot == Spot { side, x, y }
}

test "a pivot and a flap between the same pieces pull both ways" {
  expect slide(workshop, [0, 0, 0, 0], [:glued, :glued, :unglued], 0, each(-1, 1)) fails Jam {
    cause: :pulled_both_ways(1),
    ..,
  }
}

test "the joint that's blamed is in the loop, and not elsewhere or on the way to it" {
  elsewhere = pivot('c', 'd')
  on_the_way = pivot('c', 'a')
  (first, driver) = each((elsewhere, 0), (on_the_way, 2))
  var page = copy workshop
  for at, joint in [first, flap('a', 'b'), pivot('a', 'b')] { page.joints[at].link = joint.link }
  expect slide(page, [0, 0, 0, 0], [:firm, :firm, :firm], driver, 1) fails Jam {
    cause: :pulled_both_ways(2),
    ..,
  }
}
