# Notes

## Open questions
- Should the back of a page be mirrored, as it is when you turn a real one over? It isn't. It's
  drawn as if seen through the paper, so that left means left on both sides, and only a pivot ever
  reverses a direction.
- Should the book remember your page? The spec doesn't ask for it, so nothing is saved.

## Rules that must always hold
1. When I move a tab, everything that's linked to it moves exactly one step, each pivot reverses the
   direction, and nothing else moves.
2. If any piece is blocked or pulled both ways, nothing moves at all, and I'm shown a true reason.
3. The front and the back of a page always agree about where a piece is.
4. Pieces never overlap or leave their slots, and I'm never crushed or left with nothing underfoot.
5. I never lose glue, and never get more than the page gave me.
6. Whatever I've done, I can still reach the crane.
