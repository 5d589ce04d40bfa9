import extra/tui { Run }
import ./book
import ./playing { reachable }
import ./solver { all_actions }

test "all that can be said about a page fits in two rows" {
  set_time_limit(120s)
  var texts = Set<Text>()
  for board in reachable(book.pages[each(0..book.pages.size)]) {
    for action in all_actions {
      var next = copy board
      texts.add(describe_deed(board.page, next.act(action)) catch e { describe_refusal(board, e) })
    }
  }

  for text in texts { expect tui.wrap([Run { text }], 78).size <= 2 }
}
