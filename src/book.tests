// These tests visit every position that a player can reach on every page.
import ./board { Action, Board, Deed }
import ./game
import ./page { Side, Spot, height, width }
import ./playing { reachable }
import ./solver { all_actions, solve }

fn reverse_of(action: Action, deed: Deed) -> Action {
  match action {
    :walk(direction) if deed is :slid(_, _) => :pull(direction.opposite)
    :walk(direction) | :pull(direction) => :walk(direction.opposite)
    :crawl | :reglue => action
  }
}

// Otherwise these searches would miss some of the positions.
test "every action is tried" (action: Action) { expect all_actions.has(action) }

// If every action can be taken back, the start can be reached from anywhere, and so can the goal.
test "the worm can never get stuck" {
  set_time_limit(120s)
  boards = reachable(pages[each(0..pages.size)])
  expect boards.any(board => board.is_finished())
  for board in boards {
    for action in all_actions {
      var next = copy board
      deed = next.act(action) catch _ { continue }
      _ = next.act(reverse_of(action, deed))
      expect next.pose == board.pose
    }
  }
}

// The search above crawls and glues whenever the rules allow it, but a player has only one key for
// both. So a loose joint that came to lie on a hole or on the goal could leave a player stuck.
test "Space crawls or uses glue wherever the rules allow it" {
  set_time_limit(120s)
  for board in reachable(pages[each(0..pages.size)]) {
    for action in [Action.crawl, :reglue] {
      var next = copy board
      _ = next.act(action) catch _ { continue }
      var reading = game.showing(board)
      reading.do_nearest_action()
      expect reading.board().pose == next.pose
    }
  }
}

test "only the last page has the crane" {
  for at, page in pages { expect page.has_crane == (at == pages.size - 1) }
}

test "a joint that holds always touches both of its strips" {
  set_time_limit(120s)
  for board in reachable(pages[each(0..pages.size)]) {
    for at, joint in board.page.joints {
      if board.pose.fixings[at] is :unglued { continue }
      expect board.touches(at, joint.link.first) and board.touches(at, joint.link.second)
    }
  }
}

test "the way through a page moves every one of its pieces" {
  set_time_limit(120s)
  var board = Board.new(pages[each(0..pages.size)]), moved = Set<Int>()
  for move in solve(board) else panic("there's no way") {
    _ = board.act(move.action)
    for piece, offset in board.pose.offsets {
      if offset != 0 { moved.add(piece) }
    }
  }

  expect board.is_finished() and moved.size == board.page.pieces.size
}

test "every hole goes right through its page" {
  page = pages[each(0..pages.size)]
  for y in 0..height {
    for x in 0..width {
      expect Side.all.count(side => page.terrain_at(Spot { side, x, y }) is :hole) != 1
    }
  }
}

test "scenery is fixed to its strip through the page, and its slot stays on the page" {
  page = pages[each(0..pages.size)]
  for piece in page.pieces {
    front = piece.parts.filter(part => part.side is :front)
    back = piece.parts.filter(part => part.side is :back)
    expect front.is_empty() == (piece.scenery is :strip)
    expect front.is_empty()
      or front.any(part => back.any(other => (part.x, part.y) == (other.x, other.y)))
    for part in piece.parts {
      for offset in [piece.min_offset, piece.max_offset] {
        expect page.terrain_at(piece.spot_of(part, offset)) is not :edge
      }
    }
  }
}

test "joined pieces slide along the same axis" {
  page = pages[each(0..pages.size)]
  for joint in page.joints {
    expect page.pieces[joint.link.first].axis == page.pieces[joint.link.second].axis
  }
}

expect fewest_moves == [22, 44, 44, 68, 70, 66, 76, 79]
