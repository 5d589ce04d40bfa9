// These tests visit every position that a player can reach on every page.
import ./board { Action, Board, Deed, Pose, posed }
import ./game
import ./page { Side, Spot, height, width }
import ./playing { all_actions, reachable }
import ./solver { distances_to_goal, plain_actions, solve }

fn reverse_of(action: Action, deed: Deed) -> Action {
  match action {
    :walk(direction) if deed is :slid(_, _) => :pull(direction.opposite)
    :walk(direction) | :pull(direction) => :walk(direction.opposite)
    :crawl | :reglue => action
    :hurry => panic("only undo takes back a hurry")
  }
}

// Otherwise these searches would miss some of the positions.
test "every action is tried" (action: Action) { expect all_actions.has(action) }

// If every plain action can be taken back, the goal can be reached from wherever they lead from the
// goal. That has to include all the positions, even those that only hurrying back leads to.
test "the worm can never get stuck" {
  set_time_limit(120s)
  boards = reachable(pages[each(0..pages.size)])
  expect boards.any(board => board.is_finished())
  distances = distances_to_goal(boards)
  for board in boards {
    expect distances.has(board.pose)
    for action in plain_actions {
      var next = copy board
      deed = next.act(action) catch _ { continue }
      _ = next.act(reverse_of(action, deed))
      expect next.pose == board.pose
    }
  }
}

test "hurrying back is refused only at the start, or where it would strand the worm" {
  set_time_limit(120s)
  page = pages[each(0..pages.size)]
  var stranded = Set<Pose>()
  for board in reachable(page) {
    landing = Pose { ..board.pose, worm: page.start }
    var next = copy board
    if board.pose == landing {
      expect next.act(:hurry) fails :already_at_start
      continue
    }

    _ = next.act(:hurry) catch refusal {
      expect refusal == :dead_end
      stranded.add(landing)
      continue
    }

    expect next.pose == landing
  }

  for pose in stranded { expect solve(posed(page, pose)) is none }
}

// The searches above crawl and glue whenever the rules allow it, but a player has only one key for
// both. So a loose joint that came to lie on a hole or on the goal could leave a player stuck.
test "Space crawls or uses glue wherever the rules allow it" {
  set_time_limit(120s)
  for board in reachable(pages[each(0..pages.size)]) {
    for action in [Action.crawl, :reglue] {
      var next = copy board
      _ = next.act(action) catch _ { continue }
      var reading = game.showing(board)
      reading.do_nearest_action()
      expect reading.board().pose == next.pose
    }
  }
}

test "only the last page has the crane" {
  for at, page in pages { expect page.has_crane == (at == pages.size - 1) }
}

test "a joint that holds always touches both of its strips" {
  set_time_limit(120s)
  for board in reachable(pages[each(0..pages.size)]) {
    for at, joint in board.page.joints {
      if board.pose.fixings[at] is :unglued { continue }
      expect board.touches(at, joint.link.first) and board.touches(at, joint.link.second)
    }
  }
}

test "the way through a page moves every one of its pieces" {
  set_time_limit(120s)
  var board = Board.new(pages[each(0..pages.size)]), moved = Set<Int>()
  for move in solve(board) else panic("there's no way") {
    _ = board.act(move.action)
    for piece, offset in board.pose.offsets {
      if offset != 0 { moved.add(piece) }
    }
  }

  expect board.is_finished() and moved.size == board.page.pieces.size
}

test "every hole goes right through its page" {
  page = pages[each(0..pages.size)]
  for y in 0..height {
    for x in 0..width {
      expect Side.all.count(side => page.terrain_at(Spot { side, x, y }) is :hole) != 1
    }
  }
}

test "scenery is fixed to its strip through the page, and its slot stays on the page" {
  page = pages[each(0..pages.size)]
  for piece in page.pieces {
    front = piece.parts.filter(part => part.side is :front)
    back = piece.parts.filter(part => part.side is :back)
    expect front.is_empty() == (piece.scenery is :strip)
    expect front.is_empty()
      or front.any(part => back.any(other => (part.x, part.y) == (other.x, other.y)))
    for part in piece.parts {
      for offset in [piece.min_offset, piece.max_offset] {
        expect page.terrain_at(piece.spot_of(part, offset)) is not :edge
      }
    }
  }
}

test "joined pieces slide along the same axis" {
  page = pages[each(0..pages.size)]
  for joint in page.joints {
    expect page.pieces[joint.link.first].axis == page.pieces[joint.link.second].axis
  }
}

expect fewest_moves == [22, 44, 44, 68, 70, 66, 76, 79]

// Otherwise hurrying back could earn a star, or a best that's below the fewest.
test "no way that hurries back is as short as the fewest possible" {
  set_time_limit(120s)
  at = each(0..pages.size)

  // Visits the positions in order of their counts, with and without a hurry behind them.
  var by_count = List.filled(fewest_moves[at] + 1, List<(Board, Bool)>())
  var seen = Set<(Pose, Bool)>(), finishes = Set<(Int, Bool)>()
  by_count[0].push((Board.new(pages[at]), false))
  for count in 0..by_count.size {
    for (board, has_hurried) in replace(edit by_count[count], []) {
      if seen.has((board.pose, has_hurried)) { continue }
      seen.add((board.pose, has_hurried))
      if board.is_finished() { finishes.add((count, has_hurried)) }
      for action in all_actions {
        var next = copy board
        _ = next.act(action) catch _ { continue }
        edit later = by_count.get(count + action.cost()) else continue
        later.push((next, has_hurried or action is :hurry))
      }
    }
  }

  expect finishes.keys() == [(fewest_moves[at], false)]
}
