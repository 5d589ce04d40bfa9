# Notes

## Open questions
None.

## Rules that must always hold
1. When I move a tab, everything that's linked to it moves exactly one step, each pivot reverses the
   direction, and nothing else moves.
2. If any piece is blocked or pulled both ways, nothing moves at all, and I'm shown one true reason.
3. The front and the back of a page always agree about where a piece is.
4. Pieces never overlap, pass through each other or leave their slots, and I'm never crushed or left
   with nothing underfoot.
5. I never lose glue, and never get more than the page gave me.
6. Whatever I've done, I can still reach the crane.
7. Gluing warns me just when a pull on the joint's strips would pull a piece both ways, wherever in
   their mechanism the loop is, and the glue still takes. A piece that's only blocked gets no warning.
8. While a page, its help or the contents is open, no number of `q`s ends the game: only `y` or `Y`
   answers yes. Any other key but Ctrl-C, even Ctrl-Z or Alt-Y, only takes the question away. My
   position, what I can undo and the screen behind it, with its words and marks, are as they were.
   The question takes that screen's place, even in a small window. It says "Your place is kept." once
   everything is on the disk, and "Still saving." until it knows. After a failed save, it says that
   nothing is saved, and which `--page` leads back.
9. Leaving an unfinished page and coming back, by the contents or in a later run, changes nothing:
   not the position, the glue, the count or what I can undo. Nothing that I do on one page changes
   another.
10. No bookmark, whatever is in it, gives me a position that play couldn't reach, at once or by
    undoing.
11. A page's best changes only when I finish it, never gets worse, and is never below the fewest
    possible.
12. `b` moves nothing but the worm, and is no way to earn a star. One undo takes all of it back, the
    25 moves too, in this run or a later one.
13. An older bookmark opens with everything that it had, even one from before there was a `b`.
14. A save fails, and leaves the file alone, unless that's missing or holds just what the game last
    read or saved. That goes for an emptied file and an earlier save too, however and whenever they
    arrive. The one exception is a change in the instant between a save's last look at the file and
    the rename that replaces it. That instant has no flush in it, so it doesn't grow with a slow disk.
15. With 16 colors, every part of a piece and every slot mark shows against what's under it. A piece
    may lose its pattern, where its color shows it.

## Other rules
- Bridges, wings, strips, flaps and loose pivots can be walked on. Towers, tabs and firm pivots can't.
- The worm moves one step with the tab that it pushes or pulls, so it rides a piece that it stands on.
- The worm faces the way that it last walked or tried to, even after `b` or in a later run.
- A piece is blocked by the end of its slot, a wall, a pivot, the page's edge, or another piece on
  the same side.
- A hole is closed while a piece lies across it on either side.
- A loose joint takes one dab of glue, and peeling it gives the dab back.
- Space prefers the goal, then a hole, then a joint, then a tab.
- Undo goes back to when the page was first opened or last finished.
- `b` is refused if the goal couldn't be reached from the start without another `b`, an undo or a
  restart. It then says "You can't hurry back now: you'd be stranded where you began."
- On the goal, "You made it in ..." takes the place of the story, but not of a hint's, a refusal's or
  an undo's words.
- `c` opens the contents from a page, the cover or the ending, with the current page chosen. In the
  help, it only closes the help.
- In the contents, "in progress" marks a page with anything to undo, even if that's only a restart.
- A hint is the next push, pull, crawl or use of glue on the way that takes the fewest keys
  without `b`. It stays up while the worm only walks, until the worm bumps into something or reaches
  the goal. Stars mark where to do it, unless the worm is there already, and then the hint says so.
- Bare paper has a dot, even under a slot, and a gap has none, so that they differ without color.
- In a window that's too small, a notice takes the book's place. The keys still work.
- Ctrl-C and signals end the game on any screen, without asking.
- The bookmark doesn't keep a hint or any other words.
- A missing bookmark is a new book, and is made as the game starts. One that can't be read, is
  empty, cut short or damaged, isn't a bookmark, breaks a rule or is in use by another game is named
  on standard error with the reason. The game then ends with status 1.
- A failed save is tried again twice a second. A game that ends unsaved has its usual status. With no
  home folder, it says "popup: not saved: there's no home folder, so name a file with --bookmark FILE".
- With 20,000 moves to undo, keys still answer at once, and the game starts within a second.
