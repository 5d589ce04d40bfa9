# Reviews

## 2027-01-09, at 950f906

`_` is Space.

### Bug: a bookmark that's copied in during play is saved over, with no warning
1. Run `tmp/main --page 1 --bookmark other`, and type `wwdwddssswwddddddssddd_qy`. That earns page
   1's star.
2. Run `tmp/main --page 1 --bookmark mine`, and leave it open.
3. In another terminal, run `cp other mine`, as one would to bring back a backup.
4. In the game, type `qy`. Then run `tmp/main --bookmark mine`, and type `c`.

**Right:** `mine` keeps what was copied in, the game says that it couldn't save, and page 1 has
`22 *`. NOTES.md says "A save never replaces a file that the game hasn't read or written", and the
game does just that if the same bytes arrive by `mv`.

**Seen:** the game says "Your place is kept.", ends with nothing on standard error, and page 1 is
"not finished". No move is needed: Ctrl-C on the cover does it too. Text that's written there by
`echo my notes > mine` is lost in the same way.

### For the owner to decide
- **`b` is refused on pages 6 and 7**, though the ticket has it work from anywhere. This is the open
  question in NOTES.md. By my model of the rules, it's 510 of page 6's 15,261 positions, and 65 of
  page 7's 570. In 144 of those on page 6, "you'd be stranded" says too much, since further `b`s
  would lead to the goal. One is `wdd_wdddddw_wdwwDDbwdwdddd`, and then `b`.
- **The program from before `b` says "it isn't a bookmark"** of one that has a `b` to undo. It leaves
  the file alone, but those words could lead someone who shares it between two machines to remove it.

### What else was tried, with no bug found
All of this was with the built program, on a terminal.
- The ticket's seven cases, the last with a build of the older program.
- A separate model of the rules, which has the same fewest for each page, and no position that's
  stuck. For each of the 1,143 ways that the pieces and glue can lie, I played to it, and then typed
  `b`, `h` and random keys. The count, the glue and the places of the worm and the pieces agreed
  with the model, and still did after a new run and hundreds of undos.
- A bookmark that's cut short, has a byte added, or is a folder, a pipe, a device or a link of
  several kinds. One that's removed or emptied during play. A second game, odd `--bookmark` and
  `--page` values, no home folder, no terminal, and saves that fail and then work again.
- Five signals, Ctrl-Z, and closing the terminal, even while the game is suspended.
- Windows from 1 by 1 to 1,000 by 300, no color, pasted text, bad UTF-8, and unused keys.
- 200,000 moves, 10,000 hurries or 20,000 restarts to undo. The game still started within 0.3 s.

### What README.md calls proved
It read as if Space, a hint and the help were proved from the key on. In a scratch copy where Space
restarts the page, `h` also undoes and `?` also restarts, all nine claims about keys were still
proved. README.md now says that this link is only tested.

## 2027-01-09, a second review, at 1bdec84

The code is as it was for the review above, and that review's bug is still there.

### Bug: a bookmark that's moved in during a save is saved over, with no warning
The review above found that a file which arrives by `mv` is safe. That's so only between saves.

1. Run `tmp/main --page 1 --bookmark other`, and type `wwdwddssswwddddddssddd_qy`. That earns page
   1's star.
2. Run `tmp/main --page 1 --bookmark mine`, and send it `d` and `a` by turns, 30 keys a second, which
   is the rate of a held key.
3. Meanwhile, run `mv other mine`, as a program that syncs files might.
4. In the game, type `qy`. Then run `tmp/main --bookmark mine`, and type `c`.

**Right:** `mine` keeps what was moved in, the game shows `Not saved`, and page 1 has `22 *`. NOTES.md
says "A save never replaces a file that the game hasn't read or written".

**Seen:** in 12 of 220 tries on an ordinary disk, the file that was moved in was lost, and it was the
only copy. The game says "Your place is kept.", ends with nothing on standard error, and page 1 is
"not finished". At five keys a second, none of 40 tries lost it.

To see it without the luck, make the disk slow. With `mine` already made, start step 2 under
`strace -f -o /dev/null -e inject=fsync:delay_enter=1000000`, type one `d`, and run the `mv` within
a second.

### Small bug: with 16 colors, the top of page 7's tower can't be seen
Run `TERM=xterm tmp/main --page 7`, with no `COLORTERM` and a new bookmark. `TERM=linux` and
`TERM=screen` do the same.

**Right:** the yellow tower is three cells tall, as it is with 256 colors or none. SPEC.md has the two
sides always agree, and README.md's only warning about 16 colors is that red and orange look alike.

**Seen:** its top cell, between the two holes in the second row, is bright yellow on bright yellow
paper. So the tower looks two cells tall, and the path that it blocks looks open, but for a missing
dot.

### For the owner to decide
- **On a very slow disk, SIGTERM or SIGHUP loses moves**, though NOTES.md says that SIGTERM and
  closing the terminal lose nothing. With each `fsync` delayed by 3 s, type `ddw` on page 1 and send
  the signal. The game ends with "the grace period after a signal ran out", and the next run has
  `Moves 1`. With 1.5 s, nothing was lost. `qy` and Ctrl-C lost nothing even with 7 s, but took 19 s.
- **With no home folder, the game ends without saying why nothing was saved.** The page and the
  question do warn that it isn't. NOTES.md can be read as promising the reason too.

### What else was tried, with no bug found
All of this was with the built program, on a terminal.
- Playing from the screen alone, without color, by doing just what each hint says. From 64 random
  positions, some after a `b`, all 568 hints could be followed, and led to the goal.
- Anything that's drawn in its own background's color, along the way through all eight pages. With
  256 colors there's none. With 16, castle walls, most wings and strips, and the back's paper also
  lose their patterns, but keep their colors.
- Some 30 odd paths for the bookmark and the home folder, such as `..` after a link, a name of 255
  bytes, and one that isn't UTF-8. Folders that are made, renamed, copied or linked during play, a
  hard link, and a change of mode.
- A failing write, `fsync` or rename on a real disk. The game warned just when the moves weren't kept.
- 100 kills in the middle of play, and 60 second games against one that's busy saving.
- Ctrl-Z under a shell, and then `bg`, `fg`, `kill` or `exit`. SIGTERM while the terminal takes no
  output, which lost nothing but took 11 s.
- Arrows and Enter as other terminals send them, half-sent escapes, a held `h`, and 6,000 random keys
  among resizes, after which the screen always matched a full repaint.
