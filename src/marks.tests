import ./board { Action }
import ./playing { played }

// Returns the marks after this action on this board.
fn marks_after(take board: Board, action: Action) -> List<Mark> {
  news: News = :did(board.act(action)) catch refusal { :refused(refusal) }
  marks_for(board, news)
}

fn mark(side: Side, x: Int, y: Int, kind: MarkKind) -> Mark {
  Mark { spot: Spot { side, x, y }, kind }
}

test "a push puts an arrow on the leading end of each piece, on both sides" {
  expect marks_after(played(1, "ddwwwd"), :walk(:down)) == [
    mark(:front, 3, 3, :arrow(:down)),
    mark(:back, 3, 5, :arrow(:down)),
    mark(:front, 5, 4, :arrow(:up)),
    mark(:back, 5, 3, :arrow(:up)),
  ]
}

test "a jam crosses the piece that's stuck, and shows how the others were pulled" {
  marks = marks_after(played(1, "ddwwwdsss"), :walk(:down))
  expect marks.filter(each => each.kind is :cross)
    == [mark(:front, 3, 5, :cross), mark(:back, 3, 7, :cross)]
  expect marks.has(mark(:front, 5, 2, :arrow(:up)))
}

test "a plain step leaves no marks" { expect marks_after(played(1, ""), :walk(:right)).is_empty() }
