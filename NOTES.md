# Notes

## Open questions
None.

## Rules that must always hold
1. When I move a tab, everything that's linked to it moves exactly one step, each pivot reverses the
   direction, and nothing else moves.
2. If any piece is blocked or pulled both ways, nothing moves at all, and I'm shown a true reason.
3. The front and the back of a page always agree about where a piece is.
4. Pieces never overlap, pass through each other or leave their slots, and I'm never crushed or left
   with nothing underfoot.
5. I never lose glue, and never get more than the page gave me.
6. Whatever I've done, I can still reach the crane.
7. I'm never told that glued strips now move when their joints fight, and never warned of a fight
   that isn't there.
8. While a page or the contents is open, no number of `q`s ends the game. Asking, and then staying,
   changes neither my position nor what I can undo.
9. Leaving an unfinished page and coming back, by the contents or in a later run, changes nothing:
   not the position, the glue, the count or what I can undo. Nothing that I do on one page changes
   another.
10. No bookmark, whatever is in it, gives me a position that play couldn't reach, at once or by
    undoing.
11. A page's best changes only when I finish it, never gets worse, and is never below the fewest
    possible.
12. `b` moves nothing but the worm, and is no way to earn a star.
13. One undo takes all of a `b` back, the 25 moves too, in this run or a later one.
14. A bookmark that was saved before there was a `b` opens with everything that it had.
15. The game never saves over anything that it didn't read or write itself, apart from a change in
    the instant between a save's last look at the file and the rename that replaces it. That instant
    has no flush in it, so it doesn't grow with a slow disk.
16. With 16 colors, no part of a piece is invisible.

## Other rules
- The back of a page isn't mirrored. It's drawn as if seen through the paper, so that left means
  left on both sides, and only a pivot ever reverses a direction.
- Bridges, wings, strips, flaps and loose pivots can be walked on. Towers, tabs and firm pivots can't.
- The worm moves one step with the tab that it pushes or pulls, so it rides a piece that it stands
  on. If it would have nowhere to stand afterward, nothing moves.
- A piece is blocked by the end of its slot, a wall, a pivot, the page's edge, or another piece on
  the same side. If there are several reasons for a jam, one is shown.
- A hole is closed while a piece lies across it on either side.
- A loose joint takes one dab of glue, and only while it touches both of its strips. Peeling it
  gives the dab back. Glue stays on its own page.
- Gluing warns if it leaves the joint's strips in a mechanism that any pull would pull both ways,
  wherever in that mechanism the loop is. The glue still takes. A piece that's only blocked, or at
  the end of its slot, gets no warning.
- Space prefers the goal, then a hole, then a joint, then a tab.
- Undo goes back to when the page was first opened or last finished, and takes back a restart too.
- On a page, `b` takes the worm to the page's start, on the front, and its words replace any hint.
  The worm faces the way that it did.
- `b` is refused if the worm is there already, or if the goal couldn't be reached from there without
  another `b`, an undo or a restart. The second says "You can't hurry back now: you'd be stranded
  where you began."
- Each step, push, pull, crawl, gluing or peeling is one move, and `b` is 25. Refusals, hints and
  turning the page are none. A restart sets the count to 0, and undo brings back the count from
  before.
- On the goal, "You made it in ..." takes the place of the story alone. A hint, a refusal or an undo
  there still has its own words.
- Space on the goal finishes the page. The count becomes its best, unless that's already lower, and
  the page is as found again, with nothing to undo. The next page opens as it was left. Finishing
  the last page makes page 1 the current one.
- `c` opens the contents from a page, the cover or the ending, with the current page chosen, and
  goes back to that screen unchanged. In the help, it only closes the help. No page is locked.
- In the contents, a star marks a best that equals the fewest, and "in progress" marks a page with
  anything to undo, even if that's only a restart.
- A hint is the next push, pull, crawl or use of glue on the way that takes the fewest keys
  without `b`. It stays up while the worm only walks, until the worm bumps into something or reaches
  the goal. Stars mark where to do it, unless the worm is there already, and then the hint says so.
- The game can be played without color. Bare paper has a dot, even under a slot, and a gap has none.
- With 16 colors, every slot mark shows against what's under it too. A piece may lose its pattern,
  where its color shows it.
- In a window that's too small, a notice takes the book's place. The keys still work.
- The bookmark keeps the current page, and each page's position, count, best, all that can be undone
  and the way that the worm faces. It doesn't keep a hint or any other words.
- Quitting and Ctrl-C wait for the save, and lose nothing. After a signal such as SIGTERM, or a
  closed terminal, the game waits up to 30 seconds for its save, and ends as soon as that's done.
  Past that limit the last moves may be lost, but the file is still whole.
- A kill or a power cut loses at most the last second of play, and never spoils the file.
- A missing bookmark is a new book, and is made as the game starts. One that can't be read, is
  empty, cut short or damaged, isn't a bookmark, breaks a rule or is in use by another game is named
  on standard error with the reason, and left untouched. The game then ends with status 1.
- With no home folder, or after a save fails, the page shows `Not saved` until a save works. A failed
  save is tried again twice a second. If the last try fails too, the game says why as it ends, with
  its usual status. With no home folder, that line is "popup: not saved: there's no home folder, so
  name a file with --bookmark FILE".
- A save fails, and leaves the file alone, unless that's missing or holds just what the game last
  read or saved. It makes no difference how anything else got there: by `cp`, by `mv`, or on a disk
  that's plugged in later. An emptied file is left alone too, and so is an earlier save of the same
  game. The same goes for a file that arrives while a save waits for the disk.
- With 20,000 moves to undo, keys still answer at once, and the game starts within a second.
- On a page, its help or the contents, `q` asks before it quits. It says "Your place is kept." once
  everything is on the disk. After a failed save it says that nothing is saved, and which `--page`
  leads back. While a slow disk is still saving, it says "Still saving." until it knows.
- The question takes the place of the book, or of a small window's notice.
- Only `y` or `Y` answers yes, and another `q` leaves the question up. Any other key, even Ctrl-Z or
  Alt-Y, only takes it away, and leaves the screen behind it as it was, with its words and marks.
- On the cover and at the ending, `q` quits at once. Ctrl-C and signals do so everywhere.
