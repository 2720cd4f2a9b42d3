# Notes

## Open questions about the spec
- **Which block?** The spec doesn't say. We use the common 40 × 20 cm block, 20 or 15 cm thick, joints
  included. The 12 cm block isn't offered, since everything is drawn on a 5 cm grid.
- **Who draws the lintels?** The spec has blocks fill every course, so blocks are laid over each opening. Lintels,
  ring beams, steel, concrete and mortar are the engineer's, and are neither drawn nor counted.
- **May a nudge change an opening's size?** The spec speaks only of moves, but no move saves a 90 cm door from
  cuts. So a slightly wider opening is offered as a separate choice. A narrower one never is.

## Rules that must always hold
1. Blocks and joints fill each course exactly: no gap in a wall, no block in another's place, and none outside.
2. No block stands in a door, a window or a column.
3. Vertical joints never line up in neighboring courses, except at columns, openings and the future doorway,
   and walls that meet without a column interlock.
4. The future doorway can be opened without breaking a block.
5. The delivery has a block for every piece in the drawings, and a block at a corner is counted only once.
6. A nudge is small, changes only its own opening, and saves the cuts that it promises.
7. A drawing is never lost: each change is saved, and a file that can't be read is left alone.

## Other rules
