# Notes

## Open questions
- SPEC.md leaves the game to the builder. This one can be drawn, so that neither side is lost before
  its first move. If the owner wants every game to have a winner, the count in `rules.outcome` and
  its twin in the solver are what to change.

## Rules that must always hold
1. Every board has an address of its own, and that address gives the same board back.
2. A verdict is what a search of every line of play would find.
3. Once the oracle has gloated, it wins whatever I try.
4. It gloats as soon as my defeat is forced, and the move that it blames is the one that lost.
5. Only legal moves are played, by either of us, and every game ends.
6. A damaged or half-written table is never believed.
