import ./book
import ./playing { played }
import /test/routes { to_tab }

fn front(x: Int, y: Int) -> Spot { Spot { side: :front, x, y } }

// Returns the page in this pose, whether or not play leads there.
pub fn posed(page: Page, pose: Pose) -> Board { Board { page: Frozen.of(page), pose } }

test "the worm walks on paper, but not into a gap, a wall or off the page" {
  var board = played(1, "dddd")
  expect board.pose.worm == front(4, 4)
  expect board.act(:walk(:right)) fails :no_way(Spot { x: 5, y: 4, .. })
  board = played(1, "ww")
  expect board.act(:walk(each(:up, :left))) fails :no_way(_)
}

test "walking into a tab pushes it, and the worm follows" {
  var board = played(1, to_tab)
  expect board.act(:walk(:down)) == :slid(0, [1, -1])
  expect board.pose.offsets == [1, -1] and board.pose.worm == front(3, 2)
}

test "a pull undoes a push" {
  expect played(1, "{to_tab}sW").pose == played(1, to_tab).pose
}

test "a pull needs a tab" {
  var board = played(1, to_tab)
  expect board.act(:pull(each(:down, :left, :right))) fails :no_tab
}

test "a tab doesn't move across its slot" {
  var board = played(1, "ddww")
  expect board.act(each(:walk(:right), :pull(:left))) fails :across_slot(0)
}

test "a tab is gripped even if a strip of its own piece lies on the same cell" {
  var page = copy book.pages[0]
  page.pieces[0].parts.insert(0, Part { kind: :strip, side: :front, x: 3, y: 2 })
  page.start = front(3, 1)
  var board = Board.new(page)
  expect board.act(:walk(:down)) == :slid(0, [1, -1])
}

test "a jam leaves everything where it was" {
  var board = played(1, "{to_tab}sss")
  before = board.pose
  expect board.act(:walk(:down)) fails :jammed(0, Jam { cause: :end_of_slot(0), .. })
  expect board.pose == before
}

test "the bridge carries the worm to the goal once it's in line" {
  expect not played(1, to_tab).is_finished()
  expect played(1, "{to_tab}sssdwwddddddssdd").is_finished()
}

test "a hole leads to the same place on the other side, and back" {
  expect played(2, "dwwo").pose.worm == Spot { side: :back, x: 1, y: 2 }
  expect played(2, "dwwoo").pose.worm == front(1, 2)
  var board = played(2, "dw")
  expect board.act(:crawl) fails :no_hole
}

test "a tab on the back moves a tower on the front" {
  var board = played(2, "ddddddd")
  expect board.act(:walk(:right)) fails :no_way(_)
  expect played(2, "dwwossssssdddddwwSSaaaaawwwwwwossddddddddddd").is_finished()
}

test "a strip carries the worm that pushes its tab, and can take away the way back" {
  var board = played(3, "ddsoddww")
  expect board.pose.offsets == [-2, 2, 2] and board.pose.worm == Spot { side: :back, x: 4, y: 3 }
  _ = board.act(:walk(:down))
  expect board.act(:walk(each(:down, :left))) fails :no_way(_)
}

test "a strip that lies across a hole closes it from both sides" {
  var covered = copy book.pages[1]
  covered.pieces[0].parts.push(Part { kind: :strip, side: :back, x: 1, y: 2 })
  covered.start = Spot { side: each(Side.all), x: 1, y: 2 }
  var board = Board.new(covered)
  expect board.act(:crawl) fails :hole_covered(0, Spot { side: :back, x: 1, y: 2 })
}

// On the fifth page, this walks to the glued flap.
const to_flap = "ddwwodd"

test "peeling a joint frees its glue, and gluing uses it" {
  peeled = played(5, "{to_flap}g").pose
  expect peeled.fixings == [:glued, :unglued, :unglued] and peeled.glue == 1
  moved = played(5, "{to_flap}gdssdg").pose
  expect moved.fixings == [:glued, :unglued, :glued] and moved.glue == 0
}

test "a joint can't be glued without glue" {
  var board = played(5, "{to_flap}dssd")
  expect board.act(:reglue) fails :no_glue
}

test "a flap can't be glued to a strip that it doesn't reach" {
  var board = played(4, "ddoaaawwddwdw")
  expect board.act(:reglue) fails :out_of_reach(2)
}

test "a firm joint can't be peeled, and no joint can be reached from the front" {
  var board = Board.new(Page { ..book.pages[2], start: Spot { side: :back, x: 7, y: 2 } })
  expect board.act(:reglue) fails :no_loose_joint
  board = Board.new(Page { ..book.pages[4], start: front(4, 4) })
  expect board.act(:reglue) fails :no_loose_joint
}

test "a mechanism that fights itself moves once the loop is peeled open" {
  var board = played(5, "ddwd")
  expect board.act(:walk(:down)) fails :jammed(0, Jam { cause: :pulled_both_ways(1), .. })
  expect played(5, "{to_flap}gaaosds").pose.offsets == [1, -1, 0]
}

test "a pull that would back the worm off a ledge moves nothing" {
  var ledge = copy book.pages[1]
  ledge.start = Spot { side: :back, x: 6, y: 6 }
  ledge.terrain[(9 + 7) * 13 + 6] = :gap
  var board = Board.new(ledge)
  expect board.act(:pull(:down)) fails :no_footing(Spot { x: 6, y: 7, .. }, [1, -1])
  expect board.pose.offsets == [0, 0]
}

test "hurrying back moves the worm to the start, and nothing else" {
  (page_number, letters) = each((1, "{to_tab}sss"), (2, "wwdoass"), (5, "{to_flap}g"))
  var board = played(page_number, letters)
  before = board.pose
  expect board.act(:hurry) == :hurried and board.pose == Pose { ..before, worm: front(0, 4) }
  expect board.act(:hurry) fails :already_at_start
}

test "the worm doesn't hurry back to where it would be stranded" {
  var board = each(
    played(6, "wddowdddddwwdwwD"),
    played(7, "ddowwwddaasssoddddwwwwaowaDssDddddWwwwaoaaaosddsssaaawwDwwodddodsssW"),
  )

  expect board.act(:hurry) fails :dead_end
}

// No page of the book leads to this, but a new one could.
test "the worm doesn't hurry back into a tab, or to where a bridge has left" {
  pose = played(1, "{to_tab}sss").pose
  start = each(front(3, 5), front(5, 5))
  var board = posed(Page { ..book.pages[0], start }, pose)
  expect board.act(:hurry) fails :no_way(_)
  expect board.pose == pose
}
