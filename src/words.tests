import extra/tui { Run }
import ./book
import ./game { every_tug }
import ./linkage { Link }
import ./mechanism { Jam, slide }
import ./page { Color, Fixing, Joint }
import ./playing { all_actions, played, reachable }
import ./sketch { Sketch, piece, pivot }

test "all that can be said about a page fits in two rows" {
  set_time_limit(120s)
  var texts = Set<Text>()
  for board in reachable(book.pages[each(0..book.pages.size)]) {
    for action in all_actions {
      var next = copy board
      texts.add(
        {
          deed = next.act(action)
          describe_deed(next, deed)
        } catch e {
          describe_refusal(board, e)
        }
      )
    }
  }

  for text in texts { expect tui.wrap([Run { text }], 78).size <= 2 }
}

// Returns the colors that a text names, in order.
fn colors_in(text: Str) -> List<Color> { text.words().filter_map(word => Color.from_name(word)) }

test "the words for every slide name just the pieces that moved, and the way that each went" {
  set_time_limit(120s)
  for (before, after) in every_tug(book.pages[each(0..book.pages.size)]) {
    :did(:slid(driver, _)) = after.news else continue
    text = news(after)
    var said = Map<Color, Text>(), moved = Map<Color, Text>()
    for clause in text.trim_suffix(".").split(',') {
      said[colors_in(clause)[0]] = clause.words().last() else panic("a clause is empty")
    }

    for at, piece in before.page.pieces {
      change = after.board().pose.offsets[at] - before.pose.offsets[at]
      (back, forth) = if piece.axis is :vertical { ("up", "down") } else { ("left", "right") }
      if change != 0 {
        moved[piece.color] = if change < 0 { back } else { forth }
      }
    }

    expect said == moved and colors_in(text)[0] == before.page.pieces[driver].color
  }
}

test "the words for every jam give its cause, and name just the pieces that are to blame" {
  set_time_limit(120s)
  for (board, after) in every_tug(book.pages[each(0..book.pages.size)]) {
    :refused(:jammed(_, jam)) = after.news else continue
    (blamed, reason): (List<Size>, Text) = match jam.cause {
      :pulled_both_ways(joint) => ([board.page.joints[joint].link.second], "is pulled both ways")
      :end_of_slot(piece) => ([piece], "end of its slot")
      :hits_page(piece, spot) => ([piece], "on the {spot.side}")
      :hits_piece(piece, other, spot) => ([piece, other], "on the {spot.side}")
    }

    text = news(after)
    expect text.starts_with("Nothing moves: ") and text.contains(reason)
    expect colors_in(text) == blamed.map(piece => board.page.pieces[piece].color)
  }
}

// Four strips that can't slide at all. The worm stands on a loose joint between the first two.
const bench = Sketch {
  map: """
    @@**...................... ...a...b...c...d..........
    .......................... ...a.1.b...c...d..........
    .......................... ..........................
    .......................... ..........................
    .......................... ..........................
    .......................... ..........................
    .......................... ..........................
    .......................... ..........................
    .......................... ..........................
    """,
  pieces: List.filled(4, piece(:strip, :vertical, 0, 0)),
  joints: [pivot('a', 'b', :unglued)],
  spare_glue: 1,
}.to_page()

type Strip = Int where 0 <= it < 4
data OtherJoint { first: Strip, second: Strip, reverses: Bool, fixing: Fixing }

// Returns the board after the bench's loose joint is glued, and what's said about that.
fn glue_bench(reverses: Bool, others: [OtherJoint]) -> (Board, Text) {
  var page = Page { ..bench, start: Spot { side: :back, x: 2, y: 1 } }
  page.joints[0].link.reverses = reverses
  for other in others {
    link = Link { first: other.first, second: other.second, reverses: other.reverses }
    page.joints.push(Joint { link, x: 0, y: 8, starts_as: other.fixing })
  }

  var board = Board.new(page)
  deed = board.act(:reglue) catch e { panic("the glue didn't take: {e}") }
  (board, describe_deed(board, deed))
}

const warning =
  "Glued, but the red and blue strips can't move now. The joints make a loop that fights itself."

test "on any page, gluing warns just when the next pull would go both ways" (
  reverses: Bool,
  others: List<OtherJoint>,
) {
  (board, text) = glue_bench(reverses, others)
  var fights = false
  _ = slide(board.page, board.pose.offsets, board.pose.fixings, each(0, 1), each(-1, 1)) catch jam {
    fights = jam.cause is :pulled_both_ways(_)
  }

  how = if reverses { "in opposite directions" } else { "together" }
  promise = "Glued. The red and blue strips now move {how}."
  expect text == if fights { warning } else { promise }
}

fn firm(first: Strip, second: Strip, reverses: Bool) -> OtherJoint {
  OtherJoint { first, second, reverses, fixing: :firm }
}

test "gluing warns of a loop anywhere in its own mechanism, and of no other" {
  long_loop = [firm(1, 2, false), firm(2, 3, true), firm(3, 0, false)]
  knot = [firm(2, 3, false), firm(2, 3, true)]
  expect glue_bench(false, long_loop).1 == warning
  expect glue_bench(false, knot + [firm(each(0, 1), 2, false)]).1 == warning
  expect glue_bench(true, long_loop).1.ends_with("now move in opposite directions.")
  expect glue_bench(false, knot).1.ends_with("now move together.")
}

// No page of the book leads to this, but a new one could.
test "a piece that hits the page is told what it hit, and on which side" {
  (spot, words) = each(
    (Spot { side: :front, x: 8, y: 5 }, "bridge would run into a tree, on the front"),
    (Spot { side: :back, x: 4, y: 4 }, "strip would run into a pivot, on the back"),
    (Spot { side: :back, x: 5, y: 9 }, "strip would run into the edge of the page, on the back"),
  )

  jam = Jam { steps: [1, -1], cause: :hits_page(1, spot) }
  expect describe_refusal(played(1, ""), :jammed(0, jam)) == "Nothing moves: the blue {words}."
}

test "each other refusal has words of its own" {
  (refusal, words) = each(
    (Refusal.no_way(Spot { side: :front, x: 8, y: 4 }), "You stop at the blue tower."),
    (Refusal.no_way(Spot { side: :front, x: 0, y: 0 }), "You stop at a wall."),
    (Refusal.no_way(Spot { side: :back, x: 4, y: 0 }), "You stop at a long drop."),
    (Refusal.hole_covered(1, Spot { side: :back, x: 1, y: 2 }), "the blue strip lies across it"),
    (Refusal.no_glue, "You have no glue"),
    (Refusal.out_of_reach(1), "doesn't reach the blue strip"),
    (Refusal.no_footing(Spot { side: :back, x: 4, y: 0 }, [1, -1]), "nowhere to stand"),
  )

  expect describe_refusal(played(2, ""), refusal).contains(words)
}
