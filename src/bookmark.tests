// Returns a new bookmark, but with this trail on this page, which is the current one.
pub fn with_trail(page_number: PageNumber, take trail: Trail) -> Bookmark {
  var bookmark = Bookmark.new()
  bookmark.turn_to(page_number)
  bookmark.pages[page_number - 1].trail = trail
  bookmark
}
