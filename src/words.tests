import extra/tui { Run }
import ./book
import ./game { every_tug }
import ./mechanism { Jam }
import ./page { Color }
import ./playing { played, reachable }
import ./solver { all_actions }

test "all that can be said about a page fits in two rows" {
  set_time_limit(120s)
  var texts = Set<Text>()
  for board in reachable(book.pages[each(0..book.pages.size)]) {
    for action in all_actions {
      var next = copy board
      texts.add(describe_deed(board.page, next.act(action)) catch e { describe_refusal(board, e) })
    }
  }

  for text in texts { expect tui.wrap([Run { text }], 78).size <= 2 }
}

// Returns the colors that a text names, in order.
fn colors_in(text: Str) -> List<Color> { text.words().filter_map(word => Color.from_name(word)) }

test "the words for every slide name just the pieces that moved, and the way that each went" {
  set_time_limit(120s)
  for (before, after) in every_tug(book.pages[each(0..book.pages.size)]) {
    :did(:slid(driver, _)) = after.news else continue
    text = news(after)
    var said = Map<Color, Text>(), moved = Map<Color, Text>()
    for clause in text.trim_suffix(".").split(',') {
      said[colors_in(clause)[0]] = clause.words().last() else panic("a clause is empty")
    }

    for at, piece in before.page.pieces {
      change = after.board.pose.offsets[at] - before.pose.offsets[at]
      (back, forth) = if piece.axis is :vertical { ("up", "down") } else { ("left", "right") }
      if change != 0 {
        moved[piece.color] = if change < 0 { back } else { forth }
      }
    }

    expect said == moved and colors_in(text)[0] == before.page.pieces[driver].color
  }
}

test "the words for every jam give its cause, and name just the pieces that are to blame" {
  set_time_limit(120s)
  for (board, after) in every_tug(book.pages[each(0..book.pages.size)]) {
    :refused(:jammed(_, jam)) = after.news else continue
    (blamed, reason): (List<Size>, Text) = match jam.cause {
      :pulled_both_ways(joint) => ([board.page.joints[joint].link.second], "is pulled both ways")
      :end_of_slot(piece) => ([piece], "end of its slot")
      :hits_page(piece, spot) => ([piece], "on the {spot.side}")
      :hits_piece(piece, other, spot) => ([piece, other], "on the {spot.side}")
    }

    text = news(after)
    expect text.starts_with("Nothing moves: ") and text.contains(reason)
    expect colors_in(text) == blamed.map(piece => board.page.pieces[piece].color)
  }
}

// No page of the book leads to this, but a new one could.
test "a piece that hits the page is told what it hit, and on which side" {
  (spot, words) = each(
    (Spot { side: :front, x: 8, y: 5 }, "bridge would run into a tree, on the front"),
    (Spot { side: :back, x: 4, y: 4 }, "strip would run into a pivot, on the back"),
    (Spot { side: :back, x: 5, y: 9 }, "strip would run into the edge of the page, on the back"),
  )

  jam = Jam { steps: [1, -1], cause: :hits_page(1, spot) }
  expect describe_refusal(played(1, ""), :jammed(0, jam)) == "Nothing moves: the blue {words}."
}

test "each other refusal has words of its own" {
  (refusal, words) = each(
    (Refusal.no_way(Spot { side: :front, x: 8, y: 4 }), "You stop at the blue tower."),
    (Refusal.no_way(Spot { side: :front, x: 0, y: 0 }), "You stop at a wall."),
    (Refusal.no_way(Spot { side: :back, x: 4, y: 0 }), "You stop at a long drop."),
    (Refusal.hole_covered(1, Spot { side: :back, x: 1, y: 2 }), "the blue strip lies across it"),
    (Refusal.no_glue, "You have no glue"),
    (Refusal.out_of_reach(1), "doesn't reach the blue strip"),
    (Refusal.no_footing(Spot { side: :back, x: 4, y: 0 }, [1, -1]), "nowhere to stand"),
  )

  expect describe_refusal(played(2, ""), refusal).contains(words)
}
