import ./playing { played }

fn front(x: Int, y: Int) -> Spot { Spot { side: :front, x, y } }

// On the first page, this walks to the cell above the tab.
const to_tab = "ddwwwd"

test "the worm walks on paper, but not into a gap, a wall or off the page" {
  var board = played(1, "dddd")
  expect board.pose.worm == front(4, 4)
  expect board.act(:walk(:right)) fails :no_way(Spot { x: 5, y: 4, .. })
  board = played(1, "ww")
  expect board.act(:walk(each(:up, :left))) fails :no_way(_)
}

test "walking into a tab pushes it, and the worm follows" {
  var board = played(1, to_tab)
  expect board.act(:walk(:down)) == :slid(0, [1, -1])
  expect board.pose.offsets == [1, -1] and board.pose.worm == front(3, 2)
}

test "a pull undoes a push" {
  expect played(1, "{to_tab}sW").pose == played(1, to_tab).pose
}

test "a pull needs a tab" {
  var board = played(1, to_tab)
  expect board.act(:pull(each(:down, :left, :right))) fails :no_tab
}

test "a tab doesn't move across its slot" {
  var board = played(1, "ddww")
  expect board.act(each(:walk(:right), :pull(:left))) fails :across_slot(0)
}

test "a jam leaves everything where it was" {
  var board = played(1, "{to_tab}sss")
  before = board.pose
  expect board.act(:walk(:down)) fails :jammed(0, Jam { cause: :end_of_slot(0), .. })
  expect board.pose == before
}

test "the bridge carries the worm to the goal once it's in line" {
  expect not played(1, to_tab).is_finished()
  expect played(1, "{to_tab}sssdwwddddddssdd").is_finished()
}
