# Notes

## Open questions
None.

## Rules that must always hold
1. When I move a tab, everything that's linked to it moves exactly one step, each pivot reverses the
   direction, and nothing else moves.
2. If any piece is blocked or pulled both ways, nothing moves at all, and I'm shown a true reason.
3. The front and the back of a page always agree about where a piece is.
4. Pieces never overlap, pass through each other or leave their slots, and I'm never crushed or left
   with nothing underfoot.
5. I never lose glue, and never get more than the page gave me.
6. Whatever I've done, I can still reach the crane.
7. I'm never told that glued strips now move when their joints fight, and never warned of a fight
   that isn't there.
8. While a page is open, no number of `q`s ends the game. Asking, and then staying, changes neither
   my position nor what I can undo.

## Other rules
- The back of a page isn't mirrored. It's drawn as if seen through the paper, so that left means
  left on both sides, and only a pivot ever reverses a direction.
- Bridges, wings, strips, flaps and loose pivots can be walked on. Towers, tabs and firm pivots can't.
- The worm moves one step with the tab that it pushes or pulls, so it rides a piece that it stands
  on. If it would have nowhere to stand afterward, nothing moves.
- A piece is blocked by the end of its slot, a wall, a pivot, the page's edge, or another piece on
  the same side. If there are several reasons for a jam, one is shown.
- A hole is closed while a piece lies across it on either side.
- A loose joint takes one dab of glue, and only while it touches both of its strips. Peeling it
  gives the dab back. Glue stays on its own page.
- Gluing warns if it leaves the joint's strips in a mechanism that any pull would pull both ways,
  wherever in that mechanism the loop is. The glue still takes. A piece that's only blocked, or at
  the end of its slot, gets no warning.
- Space prefers the goal, then a hole, then a joint, then a tab.
- Undo goes back as far as the opening of the page, and takes back a restart too.
- A hint is the next push, pull, crawl or use of glue on the way that takes the fewest keys. It
  stays up while the worm only walks, until the worm bumps into something or reaches the goal.
  Stars mark where to do it, unless the worm is there already, and then the hint says so.
- The game can be played without color. Bare paper has a dot, even under a slot, and a gap has none.
- In a window that's too small, a notice takes the book's place. The keys still work.
- Nothing is saved between runs. So on a page or its help, `q` asks before it quits, and says which
  `--page` leads back. The question takes the place of the book, or of a small window's notice.
- Only `y` or `Y` answers yes, and another `q` leaves the question up. Any other key, even Ctrl-Z or
  Alt-Y, only takes it away, and leaves the page or the help as it was, with its words and marks.
- On the cover and at the ending, `q` quits at once. Ctrl-C and signals do so everywhere.
