// The keys that lead through the book, for the scripts and the tests. They give away the solutions.

// On the first page, this walks to the cell above the tab.
pub const to_tab = "ddwwwd"

// These reach the first page's goal in the fewest moves, and in two more.
pub const moat_in_22 = "wwdwddssswwddddddssddd"
pub const moat_in_24 = "da{moat_in_22}"

// On the last page, this reaches the crane in the fewest moves.
pub const to_crane =
  "wwwwddswdddsss awwwwd dsds wasd dddWas wdsswa dsWWWwaasssa aWWaassssd wddddddsd"
