# Notes

## Rules that must always hold
1. In every course, each place in a wall is exactly one of block, poured concrete, column or clear opening. No block
   is in another's place, and no block or concrete is outside the walls.
2. No block stands in a door, a window or a column. No concrete is in a door, a window or a future doorway.
3. Vertical joints never line up in neighboring courses, except at columns, openings and the future doorway,
   and walls that meet without a column interlock, except at the untied places of rule 8. A lintel's end isn't a
   joint, and concrete in a junction stands in for that course's interlocking block.
4. The future doorway can be opened without breaking a block.
5. The delivery has a block for every piece in the drawings, and a block at a corner is counted only once.
   Concrete is counted once too, even where walls meet, and no block is ordered for its place.
6. A nudge is small, changes only its own opening, and saves the cuts that it promises, counting those beside lintels.
   It never makes any opening's bearing short, or a short one shorter. The same goes for `a`, which takes only nudges
   that were listed, and whose promise is the saving on the line of keys. One `u` puts the whole house back as it was
   before `a`, and one `r` does it all again.
7. No drawing is lost in silence, whether it's the one that's open or one that would be saved over. Each change is
   saved, or is said not to be. A file that can't be read, or that something else has changed, is left alone. `p`
   never harms a drawing.
8. Wherever walls meet without a column, each side is either tied in or listed on the sheets as untied. No tied side
   is listed.
9. A typed length is used exactly as written, or the command is refused and nothing changes.
10. While lintels are on, each opening has concrete over its whole width, or is listed for the engineer. Each side has
    its full bearing resting on wall that's there to stay, or reaches a column, or is listed. No sound side is listed.

## Other rules

### Typed numbers
- A number is shown as it's typed. It begins with a digit or a mark, even one that closes the help or the nudges. A
  paste is added to it, with line breaks and tabs as spaces, and never runs a command. Backspace takes off its last
  character, Esc drops it, and an unused key that isn't a character, such as Tab, does nothing to it.
- The next command uses up a good number, even if it's refused. `e`, `z`, `n`, `p` and `?` do so too, so `90zd` makes
  the usual door.
- A command is refused, with the reason, if its number is over 99999, which also has a warning as it's typed, or if
  its length has a second mark, more than two decimals or no digit, or is off the 5 cm grid. `4.` and `.9` are good
  lengths. A key that counts courses refuses a mark, and `w`, Enter, `x`, Delete, `b`, `R`, `u` and `r` refuse any number.
- A number is spoiled by a space inside it, by `c`, or by any character that isn't a command, such as `a` with the nudges
  closed. It stays on the screen with a warning, and outlasts `e`, `z`, `p` and the help. `n` does nothing meanwhile.
  Unless it's corrected or dropped, the next move or edit is refused, and that uses it up. So in `.9 mts d`, the `t` is
  refused, and `s` and `d` are then commands with no number.

### The drawing
- Walls run east-west or north-south, on a 5 cm grid, within 50 m of the starting point. They all have the same
  thickness and height, up to 40 courses. Sills and tops are at whole courses, so a new door is 2.20 m tall. A column
  is a square as thick as the wall, and runs its whole height.
- Walls that touch have to meet on their center lines, and walls in a line become one. An edit that breaks that,
  or makes columns, openings or corners overlap, is refused with the reason. A window over a door is an overlap,
  whatever their heights.
- Walls are lettered in the order they were drawn, with no F, and openings are numbered. Erasing one renames
  those after it, so print all of the sheets again.
- Erasing a wall also erases the openings and columns that it leaves without one. Erasing a stretch keeps the
  square at each end of it, and is refused if those would touch.
- Switching the thickness keeps each wall's west or north face, and each opening, where it is. So an opening that
  touched a column may be left 5 cm from it.
- Undo lasts until the program ends.

### Blocks
- Blocks are 40 × 20 cm. Sizes include a 1 cm joint, half at each end. So a 40 block is 39 cm long, and an opening is
  built 1 cm wider than it's drawn. The cut list gives the length to saw.
- Between two columns, a wall has one pattern of joints for odd courses and one for even courses. They're chosen with
  the openings and the concrete in mind, which then only interrupt them, even where that costs a lintel's course a
  couple of cuts.
- Fewer cuts come first, then half-block laps, then fewer pieces. A 5 cm sliver counts as three cuts.
- Each cut piece uses up one block, and offcuts aren't reused. A future doorway's blocks are delivered with the rest.
- If walls meet too close together to be bonded, the drawing is kept, but nothing is counted or printed until it's
  mended. The screen names the wall, and gives the position, as the cursor shows it, of one of the junctions that are
  too close. If there's trouble in several places, it gives one at a time.
- Each side of a junction is an untied place of its own, where the wall's turn may be just a half block in the corner.
  The screen says "not tied" with the cursor on the opening or column that touches it. The sheets list these places
  before the first course, and each course's sheet names its own.

### Concrete
- A ring beam fills its course in every wall, apart from columns and the openings in that course. A future doorway
  keeps its blocks there. Raising the walls leaves beams where they are, and lowering them past one is refused.
- A lintel is as thick as its wall, in the course just above its opening. If it touches or enters a corner, T or
  crossing with no column, it takes that whole square, and lintels of one wall and course that touch or overlap are one.
  A ring beam in that course serves instead, with the same warnings, and no lintel is listed. With neither, blocks are
  laid over the opening. They rely on the engineer's lintel, and a joint may be in line with the opening's side.
- Each short side of a lintel is one warning, and the drawing is accepted. Where a bearing ends over another opening,
  the concrete goes on. One pier may serve both of its neighbors.
- A lintel is measured as an opening is. Where the concrete of two walls shares a square, each wall's lengths include
  it. A wall that only meets another's lintel lists that square as a lintel too, among its pieces.
- Cubic meters go by the drawn sizes, with nothing to spare, and their sum is of the rounded figures. Columns count for
  their whole height, but only in a house that has lintels on or a ring beam.

### Nudges
- A nudge may offer a wider opening as a separate choice, by at most 10 cm. It never adds a sliver, pulls an opening
  away from a column that it touches, or shortens the pier to a corner, a wall's end or another opening to under 20 cm.
  It may shorten a pier that ends at a column, even at a corner, since the column holds it.
- `a` takes each opening's best nudge, doesn't search again, and leaves the cursor on the list's first opening. Those
  nudges clash only if all of them together would do what no single nudge may, or would save less than skipping does.
  It then goes down the list, and skips each that would do such harm, or add cuts, after those that it has taken. If it
  skips an opening's best nudge, it may take the other.
- Some cuts can't be nudged away: those at a T or a crossing with no column, in a wall whose length is off the
  20 cm module, between an opening and an interlocked corner of 15 cm blocks, and beside a lintel whose bearing is off
  the module.

### The screen and the sheets
- On the sheets, every piece of a future doorway is marked F, and a cut one has its length too, as in 30F. A short
  piece's mark is made small enough to fit it, and the list under the plan repeats it. A name may still cover a wall
  where walls are too close together to leave it room.
- On the screen, a cut piece looks the same in a future doorway as anywhere else. A piece that's shorter than a cell
  may be hidden, so zoom in, or look from the side.

### Files
- A change is saved within about 0.1 s. A failed save is shown and retried, and if it still fails at the end, the
  drawing is printed on the terminal. That holds even if the change was undone meanwhile.
- sheets.html changes only when `p` is pressed.
- A house can be open in only one copy of the program at a time.
- If house.json is a symbolic link, the house isn't opened, saved or printed. If sheets.html is one, it isn't written.
  Each refusal gives the reason. The folder itself may be a link. So may a file be a hard link, as some backups make,
  since writing it replaces only the name in this folder.
