# Notes

## Open questions about the spec
- **Should a good number outlast `e`, `z`, `n`, `p` and `?`?** For now they use it up, so `90zd` makes the usual door. A
  strict reading of rule 9 would keep it for the `d`.
- **Should a spoiled number outlast its refusal?** For now only the next move or edit is refused. So in `.9 mts d`, the
  `t` is refused, and `s` and `d` are then commands with no number.

## Rules that must always hold
1. In every course, each place in a wall is exactly one of block, poured concrete, column or clear opening. No block
   is in another's place, and no block or concrete is outside the walls.
2. No block stands in a door, a window or a column. No concrete is in a door, a window or a future doorway.
3. Vertical joints never line up in neighboring courses, except at columns, openings and the future doorway,
   and walls that meet without a column interlock, except at the untied places of rule 8. A lintel's end isn't a
   joint, and concrete in a junction stands in for that course's interlocking block.
4. The future doorway can be opened without breaking a block.
5. The delivery has a block for every piece in the drawings, and a block at a corner is counted only once.
   Concrete is counted once too, even where walls meet, and no block is ordered for its place.
6. A nudge is small, changes only its own opening, and saves the cuts that it promises, counting those beside lintels.
   It never makes any opening's bearing short, or a short one shorter. The same goes for nudges that `a` takes
   together, whose promise is the saving on the line of keys.
7. No drawing is lost in silence, whether it's the one that's open or one that would be saved over. Each change is
   saved, or is said not to be. A file that can't be read, or that something else has changed, is left alone. `p`
   never harms a drawing.
8. Wherever walls meet without a column, each side is either tied in or listed on the sheets as untied. No tied side
   is listed.
9. A typed length is used exactly as written, or the command is refused and nothing changes.
10. While lintels are on, each opening has concrete over its whole width, or is listed for the engineer. Each side has
    its full bearing resting on wall that's there to stay, or reaches a column, or is listed. No sound side is listed.
11. One `u` puts the whole house back as it was before `a`, and one `r` does it all again.
12. `a` changes nothing but openings, and those only by a nudge that was listed.

## Other rules
- Blocks are 40 × 20 cm, and 15 or 20 cm thick.
- While lintels are off, blocks are laid over each opening that has no ring beam just above it. A joint there may be in
  line with the opening's side, and the blocks rely on the engineer's lintel.
- A ring beam fills its course in every wall, apart from columns and the openings in that course. A future doorway
  keeps its blocks there. Raising the walls leaves beams where they are, and lowering them past one is refused.
- A lintel is as thick as its wall, in the course just above its opening, and reaches the bearing past each side. It
  stops early at a column, at its wall's outer end, or at another opening in that course. If it touches or enters a
  corner, T or crossing with no column, it takes that whole square.
- Lintels of one wall and course that touch or overlap are one. Where that course is a ring beam, the beam serves
  instead, with the same warnings, and no lintel is listed.
- While lintels are on, an opening as high as the walls has "no lintel", and a side that's stopped early, except by a
  column, has a "short bearing". Each short side counts as one warning. The drawing is accepted.
- A bearing also ends where the course just under it has another door, window or future doorway, though the concrete
  goes on. One pier may serve both of its neighbors. Nudges go by this measure too.
- A lintel is measured as an opening is. Where the concrete of two walls shares a square, each wall's lengths include
  it. A wall that only meets another's lintel lists that square as a lintel too, among its pieces.
- Cubic meters go by the drawn sizes, with nothing to spare. Lintels, ring beams and columns are each rounded up to
  three decimals, and the sum is of those rounded figures. Columns count for their whole height.
- With lintels off and no ring beam, the screen and the sheets show no concrete and count none, even for columns.
- An opening is measured from the outer face at its wall's west or north end, as a tape is on site.
- A window over a door is refused as an overlap, whatever their heights.
- A command is refused, with the reason, if its length has a second mark, more than two decimals or no digit, or is
  off the 5 cm grid. So is a number with a mark before a key that counts courses. None of it is left for the next
  command. The digits on one side of the mark may be left out, as in `4.` and `.9`.
- Any number is refused before a key that edits the house and takes none: `w`, Enter, `x`, Delete, `b`, `R`, `u`
  and `r`. A command that doesn't edit the house, and takes no number, ignores one. An unused key that isn't a
  character, such as Tab, leaves the number as it is.
- Spaces may come between a number and its key. A space inside it spoils it, and so does `c`, or any character that
  isn't a command, such as `a` with the nudges closed. It stays on the screen with a warning, and the next move or edit
  is refused, unless it's corrected or dropped. It outlasts `e`, `z`, `p` and the help, and `n` does nothing meanwhile.
- Pasted text is added to the number, with line breaks and tabs as spaces. It never runs a command.
- A number is shown as it's typed. Backspace takes off its last character, and Esc drops it. One over 99999 is kept,
  with a warning, and is refused unless it's corrected.
- A digit or a mark that closes the help or the nudges also begins a number.
- Sizes include a 1 cm joint, half at each end. So a 40 block is 39 cm long, and an opening is built 1 cm wider
  than it's drawn. The cut list gives the length to saw.
- Walls run east-west or north-south, on a 5 cm grid, within 50 m of the starting point. They all have the same
  thickness and height, up to 40 courses. Sills and tops are at whole courses, so a new door is 2.20 m tall.
- Walls that touch have to meet on their center lines, and walls in a line become one. An edit that breaks that,
  or makes columns, openings or corners overlap, is refused with the reason.
- A column is a square as thick as the wall, and runs its whole height. Blocks stop at its sides.
- An untied place is one side of a corner, T or crossing that has no column of its own, where a door, a window, a
  future doorway or a column touches it. A gap of 5 cm isn't touching. It lasts for that opening's courses, or for all
  courses if it's a column. The drawing is accepted, and the wall's turn may then be just a half block in the corner.
- While a house has untied places, the screen says how many, and says "not tied" with the cursor on such an opening or
  column. The sheets list them before the first course, to be checked with the engineer, and each course's sheet names
  its own. A house with none shows nothing of this.
- Walls are lettered in the order they were drawn, with no F, and openings are numbered. Erasing one renames
  those after it, so print all of the sheets again.
- Erasing a wall also erases the openings and columns that it leaves without one. Erasing a stretch keeps the
  square at each end of it, and is refused if those would touch.
- Switching the thickness keeps each wall's west or north face, and each opening, where it is. So an opening that
  touched a column may be left 5 cm from it.
- Between two columns, a wall has one pattern of joints for odd courses and one for even courses. Openings
  and concrete interrupt the pattern, and don't change it above or below. A lintel's course keeps the pattern too, even
  where that costs a couple of cuts.
- The patterns are chosen with the concrete in mind. So `L` or `R` can change the blocks of other courses too, and all
  of the sheets should be printed again.
- Fewer cuts come first, then half-block laps, then fewer pieces. A 5 cm sliver counts as three cuts.
- Some cuts can't be nudged away: those at a T or a crossing with no column, in a wall whose length is off the
  20 cm module, between an opening and an interlocked corner of 15 cm blocks, and beside a lintel whose bearing is off
  the module.
- If walls meet too close together to be bonded, the drawing is kept, but nothing is counted or printed until it's
  mended. The screen names the wall, and gives the position, as the cursor shows it, of one of the junctions that are
  too close. If there's trouble in several places, it gives one at a time.
- Each cut piece uses up one block: a half if the piece is under 20 cm, and otherwise a whole. Offcuts aren't
  reused. A future doorway's blocks are delivered with the rest.
- On the sheets, every piece of a future doorway is marked F, and a cut one has its length too, as in 30F. On the
  screen, a cut piece looks the same there as anywhere else.
- On the sheets, a short piece's mark is made small enough to fit it, and the list under the plan repeats it. A name
  may still cover a wall where walls are too close together to leave it room.
- On the screen, a piece that's shorter than a cell may be hidden. Zoom in, or look from the side.
- A nudge may offer a wider opening as a separate choice, by at most 10 cm. It never adds a sliver, pulls an opening
  away from a column that it touches, or shortens the pier to a corner, a wall's end or another opening to under 20 cm.
  It may shorten a pier that ends at a column, even at a corner, since the column holds it.
- Each nudge's saving is for taking it alone. Press n again after taking one.
- While the nudges are listed, `a` takes each opening's best one, and doesn't search again. The saving that it offers is
  the house's real one, which may be more or less than the sum of the list. The cursor ends on the list's first opening.
- `a` skips the nudges that clash, and takes the rest. They clash only if all of them together would do what no single
  nudge may, or would save less than skipping does. It then goes down the list, and skips each that would do such harm,
  or add cuts, after those that it has taken. If it skips an opening's best nudge, it may take the other. The screen
  says how many are skipped, before and afterward.
- sheets.html changes only when p is pressed.
- A change is saved within about 0.1 s, and before the next key is handled. A failed save is shown and retried,
  and if it still fails at the end, the drawing is printed on the terminal. That holds even if the change was
  undone meanwhile.
- Undo lasts until the program ends.
- A house can be open in only one copy of the program at a time.
- If house.json is a symbolic link, the house isn't opened, saved or printed. If sheets.html is one, it isn't written.
  Each refusal gives the reason. The folder itself may be a link. So may a file be a hard link, as some backups make,
  since writing it replaces only the name in this folder.
