# Reviews

## 2027-01-09, at 950f906

`_` is Space.

### Bug: a bookmark that's copied in during play is saved over, with no warning
1. Run `tmp/main --page 1 --bookmark other`, and type `wwdwddssswwddddddssddd_qy`. That earns page
   1's star.
2. Run `tmp/main --page 1 --bookmark mine`, and leave it open.
3. In another terminal, run `cp other mine`, as one would to bring back a backup.
4. In the game, type `qy`. Then run `tmp/main --bookmark mine`, and type `c`.

**Right:** `mine` keeps what was copied in, the game says that it couldn't save, and page 1 has
`22 *`. NOTES.md says "A save never replaces a file that the game hasn't read or written", and the
game does just that if the same bytes arrive by `mv`.

**Seen:** the game says "Your place is kept.", ends with nothing on standard error, and page 1 is
"not finished". No move is needed: Ctrl-C on the cover does it too. Text that's written there by
`echo my notes > mine` is lost in the same way.

### For the owner to decide
- **`b` is refused on pages 6 and 7**, though the ticket has it work from anywhere. This is the open
  question in NOTES.md. By my model of the rules, it's 510 of page 6's 15,261 positions, and 65 of
  page 7's 570. In 144 of those on page 6, "you'd be stranded" says too much, since further `b`s
  would lead to the goal. One is `wdd_wdddddw_wdwwDDbwdwdddd`, and then `b`.
- **The program from before `b` says "it isn't a bookmark"** of one that has a `b` to undo. It leaves
  the file alone, but those words could lead someone who shares it between two machines to remove it.

### What else was tried, with no bug found
All of this was with the built program, on a terminal.
- The ticket's seven cases, the last with a build of the older program.
- A separate model of the rules, which has the same fewest for each page, and no position that's
  stuck. For each of the 1,143 ways that the pieces and glue can lie, I played to it, and then typed
  `b`, `h` and random keys. The count, the glue and the places of the worm and the pieces agreed
  with the model, and still did after a new run and hundreds of undos.
- A bookmark that's cut short, has a byte added, or is a folder, a pipe, a device or a link of
  several kinds. One that's removed or emptied during play. A second game, odd `--bookmark` and
  `--page` values, no home folder, no terminal, and saves that fail and then work again.
- Five signals, Ctrl-Z, and closing the terminal, even while the game is suspended.
- Windows from 1 by 1 to 1,000 by 300, no color, pasted text, bad UTF-8, and unused keys.
- 200,000 moves, 10,000 hurries or 20,000 restarts to undo. The game still started within 0.3 s.

### What README.md calls proved
It read as if Space, a hint and the help were proved from the key on. In a scratch copy where Space
restarts the page, `h` also undoes and `?` also restarts, all nine claims about keys were still
proved. README.md now says that this link is only tested.
