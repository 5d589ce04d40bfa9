import ./board { Action, Refusal, attempt }
import ./book
import ./game { every_tug, news_of }
import ./playing { played }
import /test/routes { to_tab }

// Returns the marks after this action on this board.
fn marks_after(board: Board, action: Action) -> List<Mark> {
  (after, outcome) = attempt(board, action)
  marks_for(after, news_of(outcome))
}

fn mark(side: Side, x: Int, y: Int, kind: MarkKind) -> Mark {
  Mark { spot: Spot { side, x, y }, kind }
}

test "a push puts an arrow on the leading end of each piece, on both sides" {
  expect marks_after(played(1, to_tab), :walk(:down)) == [
    mark(:front, 3, 3, :arrow(:down)),
    mark(:back, 3, 5, :arrow(:down)),
    mark(:front, 5, 4, :arrow(:up)),
    mark(:back, 5, 3, :arrow(:up)),
  ]
}

test "a jam crosses the piece that's stuck, and shows how the others were pulled" {
  marks = marks_after(played(1, "{to_tab}sss"), :walk(:down))
  expect marks.filter(each => each.kind is :cross)
    == [mark(:front, 3, 5, :cross), mark(:back, 3, 7, :cross)]
  expect marks.has(mark(:front, 5, 2, :arrow(:up)))
}

test "a plain step leaves no marks" { expect marks_after(played(1, ""), :walk(:right)).is_empty() }

// Returns each arrow as the piece that it lies on, its side and the way that it points.
fn read_arrows(board: Board, marks: [Mark]) -> Set<(Size, Side, Direction)> {
  Set.of(marks.filter_map(each => {
    :arrow(direction) = each.kind else return none
    cover = board.cover_at(each.spot) else panic("an arrow lies on no piece")
    (cover.piece, each.spot.side, direction)
  }))
}

// Returns the arrows that a piece needs, on each side where it shows, to say that it takes this
// step.
fn arrows_due(board: Board, index: Size, step: Int) -> List<(Size, Side, Direction)> {
  piece = board.page.pieces[index]
  direction =
    Direction.all.first_where(way => way.axis == piece.axis and way.step == step) else return []
  piece.parts.map(part => (index, part.side, direction))
}

test "after every slide, the arrows show on both sides just how the pieces went" {
  set_time_limit(120s)
  for (before, after) in every_tug(book.pages[each(0..book.pages.size)]) {
    if after.news is not :did(:slid(_, _)) { continue }
    var due = Set<(Size, Side, Direction)>()
    for index, offset in after.board().pose.offsets {
      due.extend(arrows_due(before, index, offset - before.pose.offsets[index]))
    }

    marks = marks_for(after.board(), after.news)
    expect read_arrows(after.board(), marks) == due and marks.all(each => each.kind is :arrow(_))
  }
}

test "after every jam, the arrows show the pull and a cross is on what stopped it" {
  set_time_limit(120s)
  for (board, after) in every_tug(book.pages[each(0..book.pages.size)]) {
    :refused(:jammed(_, jam)) = after.news else continue
    var due = Set<(Size, Side, Direction)>()
    for index, step in jam.steps { due.extend(arrows_due(board, index, step)) }

    marks = marks_for(board, after.news)
    crosses = marks.filter(each => each.kind is :cross).map(each => each.spot)
    expect marks.last()?.kind == :cross
    match jam.cause {
      :pulled_both_ways(joint) => {
        expect crosses == [board.joint_spot(joint)]
        for step in [-1, 1] {
          due.extend(arrows_due(board, board.page.joints[joint].link.second, step))
        }
      }
      :end_of_slot(piece) => expect crosses.all(spot => board.cover_at(spot)?.piece == piece)
      :hits_page(_, spot) | :hits_piece(_, _, spot) => expect crosses == [spot]
    }

    expect read_arrows(board, marks) == due
  }
}

// No page of the book leads to these, but a new one could.
test "a cross marks a closed hole, a wall that's hit, and where there'd be no footing" {
  spot = Spot { side: :back, x: 1, y: 2 }
  jam = Jam { steps: [1, -1], cause: :hits_page(0, spot) }
  news: News =
    :refused(each(Refusal.hole_covered(0, spot), :jammed(0, jam), :no_footing(spot, [1, -1])))
  expect marks_for(played(2, ""), news).filter(each => each.kind is :cross)
    == [Mark { spot, kind: :cross }]
}
