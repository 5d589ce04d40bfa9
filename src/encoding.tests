import ./board { Action }
import ./solver { solve }

type Choice = act(Action) | undo | restart | finish | turn_to(PageNumber)

// Finishing searches the page, so a long list is slow.
type Choices = List<Choice> where it.size <= 40

fn played(choices: [Choice]) -> Bookmark {
  var mark = Bookmark.new()
  for choice in choices {
    match choice {
      :act(action) => _ = mark.act(action) catch _ { continue }
      :undo => _ = mark.undo()
      :restart => mark.restart()
      :turn_to(page_number) => mark.turn_to(page_number)
      :finish => {
        moves = solve(mark.current().trail.board) else panic("there's no way")
        for move in moves {
          _ = mark.act(move.action) catch e { panic("{e}") }
        }

        mark.finish()
      }
    }
  }

  mark
}

test "whatever has been played reads back just the same" (choices: Choices) {
  set_time_limit(120s)
  mark = played(choices)
  expect decode(encode(mark)) == mark
}

fn sample() -> List<u8> {
  encode(played([:finish, :act(:walk(:up)), :restart, :turn_to(5), :act(:walk(:down))]))
}

test "a file that's empty, or is something else, is refused" {
  expect decode([]) fails Flaw.empty
  expect decode(each("hello", "hello, this is longer than the heading")) fails Flaw.not_a_bookmark
  expect decode(sealed("hello")) fails Flaw.not_a_bookmark
}

test "a file that's cut anywhere, or has any byte changed or added, is refused" {
  whole = sample()
  expect decode(concat([whole, "\n"])) fails Flaw.damaged
  for at in 1..whole.size { expect decode(whole[..at]) fails Flaw.damaged }
  for at in 0..whole.size {
    var changed = copy whole
    changed[at] ^= 1
    expect decode(changed) fails Flaw.damaged | Flaw.not_a_bookmark
  }
}

const untouched = SavedPage { turns: [], facing: :right, best: none }

// Returns a file with a good checksum, whatever it says.
fn forged(page_number: Int, take first: SavedPage, page_count: Size = 8) -> List<u8> {
  var pages = List.filled(page_count, untouched)
  pages[0] = first
  sealed(bytes.encode(SavedBookmark { page_number, pages }))
}

test "a forged file is refused if it breaks a rule" {
  expect decode(forged(each(0, 9, Int.min_value()), untouched)) fails Flaw.other_book
  expect decode(forged(1, untouched, each(7, 9))) fails Flaw.other_book
  expect decode(forged(1, SavedPage { ..untouched, best: each(21, 0, -1) })) fails Flaw.best_too_low
  expect decode(forged(8, SavedPage { ..untouched, best: 22 })).pages[0].best == 22
}

test "a move that can't be made is refused, even if only undo would lead back to it" {
  turns: List<Turn> = [:act(each(Action.walk(:left), :pull(:up), :crawl, :reglue)), :restart]
  expect decode(forged(1, SavedPage { ..untouched, turns })) fails Flaw.refused_move
}

test "whatever a forged page says, it's refused or read as just that" (page: SavedPage) {
  file = forged(1, page)
  expect encode(decode(file) catch _ { return }) == file
}
