// The bytes of a bookmark's file: a heading, a checksum, and then a SavedBookmark.
//
// No position is saved, but only the turns that led to it. Reading plays those again by the rules,
// so a file has no way to say anything that play couldn't reach.
import bytes { Bytes }
import crc
import ./book { PageNumber }
import ./bookmark { Bookmark, Progress }
import ./page { Direction }
import ./trail { Trail, Turn }

pub const heading = "popup bookmark\n"
const body_start = heading.size + 4

data SavedPage { turns: List<Turn>, facing: Direction, best: Int? }
data SavedBookmark { page_number: Int, pages: List<SavedPage> }

SavedBookmark is Bytes { is_saved = true }

// Why some bytes can't be used as a bookmark.
pub table Flaw   | message: LogLine {
  empty          | "it's empty"
  not_a_bookmark | "it isn't a bookmark"
  damaged        | "it's cut short or damaged"
  other_book     | "its pages aren't this book's"
  refused_move   | "it has a move that can't be made"
  best_too_low   | "it has a best that's below the fewest possible"
}

fn sealed(body: [u8]) -> List<u8> { concat([heading, crc.crc32(0, body).be_bytes(), body]) }

spec fn SavedBookmark.describes(self, bookmark: Bookmark) -> Bool {
  @page_number == bookmark.page_number
    and @pages.size == bookmark.pages.size
    and every at in 0..@pages.size {
      @pages[at].turns == bookmark.pages[at].trail.history()
        and @pages[at].facing == bookmark.pages[at].facing
        and @pages[at].best == bookmark.pages[at].best
    }
}

fn describe(bookmark: Bookmark) -> SavedBookmark {
  claim result.describes(bookmark)

  pages = bookmark.pages.map(progress => {
    SavedPage { turns: progress.trail.turns(), facing: progress.facing, best: progress.best }
  })

  SavedBookmark { page_number: bookmark.page_number, pages }
}

pub fn encode(bookmark: Bookmark) -> List<u8> { sealed(bytes.encode(describe(bookmark))) }

// Fails with a Flaw unless a bookmark could begin with these bytes.
pub fn check_heading(contents: [u8]) {
  if contents.is_empty() { fail Flaw.empty }
  if not heading.bytes.starts_with(contents.first_items(heading.size)) { fail Flaw.not_a_bookmark }
}

// Fails with a Flaw.
pub fn decode(contents: [u8]) -> Bookmark {
  check_heading(contents)
  checksum = contents.be32(heading.size) else fail Flaw.damaged
  body = contents[body_start..]
  if crc.crc32(0, body) != checksum { fail Flaw.damaged }
  restore(bytes.try_decode<SavedBookmark>(body) else fail Flaw.not_a_bookmark)
}

fn restore(saved: SavedBookmark) -> Bookmark {
  claim every original: Bookmark {
    if saved.describes(original) { succeeds and result == original }
  }

  page_number = PageNumber.of(saved.page_number) else fail Flaw.other_book
  if saved.pages.size != book.pages.size { fail Flaw.other_book }

  var pages = List<Progress>()
  for at, page in saved.pages {
    invariant every original: Bookmark {
      if saved.describes(original) { pages == original.pages[..at] }
    }

    if not bookmark.is_possible_best(page.best, at + 1) { fail Flaw.best_too_low }
    trail = Trail.replay(book.pages[at], page.turns) else fail Flaw.refused_move
    pages.push(Progress { trail, facing: page.facing, best: page.best })
  }

  Bookmark.of(page_number, pages)
}

// Every bookmark is accepted when it's read back, and is just the same.
pub fn reads_back(bookmark: Bookmark) -> Bool {
  claim succeeds and result

  decode(encode(bookmark)) == bookmark
}
