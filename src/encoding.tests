import codec
import ./board { Action }
import ./playing
import ./solver { solve }

type Choice = act(Action) | undo | restart | finish | turn_to(PageNumber)

// Finishing searches the page, so a long list is slow.
type Choices = List<Choice> where it.size <= 40

// Returns a new bookmark after these choices, passing over any that are refused.
fn bookmark_after(choices: [Choice]) -> Bookmark {
  var mark = Bookmark.new()
  for choice in choices {
    match choice {
      :act(action) => _ = mark.act(action) catch _ { continue }
      :undo => _ = mark.undo()
      :restart => mark.restart()
      :turn_to(page_number) => mark.turn_to(page_number)
      :finish => {
        moves = solve(mark.current().trail.board) else panic("there's no way")
        for move in moves {
          _ = mark.act(move.action) catch e { panic("{e}") }
        }

        mark.finish()
      }
    }
  }

  mark
}

test "whatever has been played reads back just the same" (choices: Choices) {
  set_time_limit(120s)
  mark = bookmark_after(choices)
  expect decode(encode(mark)) == mark
}

fn sample() -> List<u8> {
  encode(bookmark_after([:finish, :act(:walk(:up)), :restart, :turn_to(5), :act(:walk(:down))]))
}

test "a file that's empty, or is something else, is refused" {
  expect decode([]) fails Flaw.empty
  expect decode(each("hello", "hello, this is longer than the heading")) fails Flaw.not_a_bookmark
  expect decode(sealed("hello")) fails Flaw.not_a_bookmark
}

test "a file that's cut anywhere, or has any byte changed or added, is refused" {
  whole = sample()
  expect decode(concat([whole, "\n"])) fails Flaw.damaged
  for at in 1..whole.size { expect decode(whole[..at]) fails Flaw.damaged }
  for at in 0..whole.size {
    var changed = copy whole
    changed[at] ^= 1
    expect decode(changed) fails Flaw.damaged | Flaw.not_a_bookmark
  }
}

const untouched = SavedPage { turns: [], facing: :right, best: none }

// Returns a file with a good checksum, whatever it says.
fn forged(page_number: Int, take first: SavedPage, page_count: Size = 8) -> List<u8> {
  var pages = List.filled(page_count, untouched)
  pages[0] = first
  sealed(bytes.encode(SavedBookmark { page_number, pages }))
}

test "a forged file is refused if it breaks a rule" {
  expect decode(forged(each(0, 9, Int.min_value()), untouched)) fails Flaw.other_book
  expect decode(forged(1, untouched, each(7, 9))) fails Flaw.other_book
  expect decode(forged(1, SavedPage { ..untouched, best: each(21, 0, -1) })) fails Flaw.best_too_low
  expect decode(forged(8, SavedPage { ..untouched, best: 22 })).pages[0].best == 22
}

test "a move that can't be made is refused, even if only undo would lead back to it" {
  turns: List<Turn> = [
    :act(each(Action.walk(:left), :pull(:up), :crawl, :reglue, :hurry)),
    :restart,
  ]
  expect decode(forged(1, SavedPage { ..untouched, turns })) fails Flaw.refused_move
}

test "a hurry into a dead end is refused in a file too" {
  var pages = List.filled(8, untouched)
  pages[5].turns =
    "wddowdddddwwdwwDb".char_list().map(letter => Turn.act(playing.action_of(letter)))
  expect decode(sealed(bytes.encode(SavedBookmark {
    page_number: 6,
    pages,
  }))) fails Flaw.refused_move
}

test "whatever a forged page says, it's refused or read as just that" (page: SavedPage) {
  file = forged(1, page)
  expect encode(decode(file) catch _ { return }) == file
}

// The program wrote these two files before it had a `b`. From page 1, the keys for the first were
// `wwdwddssswwddddddssddd csss wwdd dd r`, and those for the second were `ddwwwdssWa`.
const old_hex = "706f70757020626f6f6b6d61726b0a7f191eea822f3e0268a803381470671fdb1660c00655e060c0"
  + "0655e060c00655e060c00655e069c1c168c13682c06348c1c168c13682c06348c1c168c13682c006"
  + "55c1c168c13682c00655c1c168c0d648c1c168c13682c00655c1c168c13682c00655c1c168c0c518"
  + "c070efc00655e060c00655e060c00655e060c0065505"

const old_hex_with_pull =
  "706f70757020626f6f6b6d61726b0aa6976c35822f3e0268a803381470671fdbe06ac1c168c13682"
    + "c00655c1c168c13682c00655c1c168c13682c06348c1c168c13682c06348c1c168c13682c06348c1"
    + "c168c13682c00655c1c168c13682c0ac84c1c168c13682c0ac84c1c168c15391c06348c1c168c136"
    + "82c03afec03afee060c00655e060c00655e060c00655e060c00655e060c00655e060c00655e060c0"
    + "065501"

pub fn old_file() -> List<u8> { codec.from_hex(old_hex) else panic("it isn't hex") }

fn acts(letters: Str) -> List<Choice> {
  letters.char_list().map(letter => Choice.act(playing.action_of(letter)))
}

test "a file from before there was a b opens with everything that it had" {
  expect decode(old_file())
    == bookmark_after([Choice.finish, :turn_to(5)] + acts("wwddoddg") + [Choice.restart])
  expect decode(codec.from_hex(old_hex_with_pull) else panic("it isn't hex"))
    == bookmark_after(acts("ddwwwdssWa"))
}
