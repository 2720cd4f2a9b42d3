# Reviews

## 2027-01-08, at 4045e8b

Two bugs, neither in the blocks or the counts. "The room" is README.md's 4 × 3 m room, with the
cursor at its northwest corner.

### Bugs

**1. A length that's typed as the help writes it, with a space, is dropped, and the edit is made with
another length.** The help says `90 d is 90 cm wide` and `30 L gives them a 30 cm bearing`, and shows
`320 →`. Type each of these in the room, with the space bar where there's a ␣:

| Keys | What was asked for | What the program did |
|-|-|-|
| `100→` `90␣d` | a door 0.90 wide | a door 1.00 wide |
| then `30␣L` | a 30 cm bearing | a 20 cm bearing, which the sheets print with no warning |
| `30L` `30␣L` | a 30 cm bearing | turned lintels off |
| `100→` `1.␣20v` | a window 1.20 wide | a window 0.20 wide |
| `w` `320␣→` Enter, in an empty folder | a 3.20 m wall | a 0.20 m wall |

The right answer is the length that was typed, or a refusal. The owner's rule 9 is "A typed length is
used exactly as written, or the command is refused and nothing changes." Here there's no message: the
number just leaves the status line, and the wrong edit is saved. NOTES.md does let a key that doesn't
edit ignore a number, but someone who copies the program's own help gets what rule 9 is there to stop.

**2. A drawing is lost without warning if house.json is replaced or removed while the house is open.**
Each of these starts with the room drawn in `casa`, and the program still running:
- In a second terminal, run `mv casa casa-old` and `tmp/main casa --sample`, and press `q`. `casa` now
  holds the two-room house. Press `H` in the first. The room is saved over the two-room house, which is
  gone, and `casa-old` doesn't get the change.
- Copy another house's house.json, such as a colleague's revision, over `casa/house.json`. Press `H`.
  The room is saved over it.
- Remove `casa/house.json`, and press `q`. The folder is left empty, and the room isn't printed on the
  terminal.

Each time the program says nothing, and exits with 0. The right answer is to keep the drawings, or to
warn before one is lost. Rule 7 is "A drawing is never lost".

### Gaps, for the owner to decide

These follow NOTES.md, but could hurt someone who builds from the sheets.
- **A nudge can change the blocks of courses that are already built, in every wall.** In the room,
  after `110→` `v` `L`, the keys `n` Enter move a window that starts in course 6 by 10 cm. All 35 blocks
  of course 1 change places. Neither the screen nor the sheets say so, and NOTES.md warns of this only
  for `L` and `R`. The sheets have no date, so old and new pages can be mixed up.
- **A bearing needn't have wall under it.** `100→` `d` `105→` `v` `30L` leaves a 5 cm pier under a 2.85 m
  lintel, with no warning. With `100→` for `105→` there's no pier, and still no warning. Nor is there one
  with `f` for that `v`, where the door's east bearing is on blocks that will be taken out.
- **A ring beam can be broken with no warning.** After `100→` `d` `10]` `R`, the door cuts a meter out of
  it. So does a future doorway. The drawings show the break, but the engineer's lists don't.
- **A 5 cm stub counts as a tie.** `25→` `d` has no untied place, where `20→` `d` has one.

### What was tried

All of it was on the built program, in a terminal.
- 1,500 random houses, in both thicknesses, with and without columns and concrete. A separate checker
  read their sheets for gaps, overlaps, clear openings, free future doorways, joints in line, each wall's
  list of pieces, the order, and the volume of lintels and beams. It found nothing.
- The same houses after `n` `a`, and after one nudge. Each change saved cuts, and none added slivers or
  untied places, or shortened a bearing. The ticket's five houses gave its savings, and `u` and `r` went
  back and forth.
- The same houses mirrored. Six differed by 6 to 12 cuts, so the fewest isn't always found, as README.md
  says.
- 1,500 runs of 120 random commands, on terminals from 1 × 1 to 200 × 60. None panicked. Those that could
  be printed passed the checker, and printed the same after being opened again.
- Corners with short stubs, and steps in a wall of under 80 cm. Only a 25 cm step in 20 cm block couldn't
  be laid.
- A house.json that's empty, cut short, doubled, another program's, or a link out of the folder. Each was
  refused. A second copy through a linked folder was refused too. A house inside another's folder, a
  folder with HTML in its name, and closing the terminal just after an edit all worked.
- The whole plot at 40 courses took 1 s to draw, nudge and print. 25 rooms with 30 doors took 4 s.

The sheets weren't paged in a browser.

## 2027-01-08, second review, at 10d2bd6

One new bug, which takes a link to set up. I found no wrong blocks or counts. No code has changed since
the review above, so its two bugs are still open. "The room" is as above.

### Bug

**3. A link between files inside a house's folder loses work without warning.** The review above tried
only links to a folder, or out of one, and those are refused.
- Draw the room in `casa/v2`, and quit. Run `ln -s v2/house.json casa/house.json`, as one might to mark the
  current version. Open `casa` in one terminal and `casa/v2` in another. Type `100→` `d` in the first and
  `100↓` `v` in the second, and quit both. Both copies open, say nothing and exit with 0. The file has the
  window, and the door is gone. The second copy should be refused, since NOTES.md says "A house can be open
  in only one copy of the program at a time".
- Less likely: with the room open in `casa`, run `ln -s house.json casa/sheets.html`, and press `p` and `q`.
  house.json now holds the sheets' HTML, and the drawing is gone. It should be kept, by rule 7.

Whoever fixes bug 1 should also try these, each after `100→` in the room. `.9md`, `90cmd`, and a pasted
`90` followed by `d`, all make a door 1.00 wide. The paste is ignored with no message.

### Gaps, for the owner to decide

- **The order in which walls are drawn can add over a third to the cuts.** In an empty folder, `b` `w` `610→` Enter
  `960↓` Enter `610←` Enter `960↑` Enter Enter, then `380→` `w` `960↓` Enter Enter `305↑` `w` `380←` Enter Enter,
  has 48 cuts. Draw the outer walls the other way round, as `960↓` `610→` `960↑` `610←`, and the same house has
  66. Another had 60 or 96. A separate, exact search under the same rules beat the program on 173 of 590 houses
  of two to eight rooms, with no concrete. README.md doesn't promise the fewest, but a user can't tell when
  they've been missed.
- **A wall that stops 5 cm short of a corner gets no warning.** Draw the room with `275↑` for its last `300↑`.
  At the default zoom the corner looks closed, with a cut piece in it. It's really a slot of the wall's whole
  height, and neither the screen nor the sheets list it as untied, since the walls don't meet.
- **The message on a wall that can't be bonded points at the wrong place.** In the room, type `b` `200→` `w` `100↓`
  Enter Enter `→` `100↑` `w` `100↑` Enter Enter. It says "after x 0.00, y 0.00. Move one, or put a column there."
  A column there doesn't help. The trouble is at x 2.00, where a column does. This is two walls one arrow
  step apart in 15 cm block. Ten of 600 ordinary random houses couldn't be bonded, all in that block.
- **A nudge can pare a pier to under 20 cm if the corner has a column.** In the room, `L` `c` `40→` `85d` `n`
  offers to cut the 20 cm pier to 15, to save one cut. Without the `c` it doesn't. The code means to allow this,
  but NOTES.md says that a nudge never does so at "a corner", with no exception.
- **A plan's dimension stops 10 cm short of a wall's free end.** In the room, `200→` `w` `150↓` Enter Enter `p`
  gives that wall 1.50 from wall A's axis, though it ends 1.60 from it. The sheets say that dimensions run between
  axes, and there's none at that end. Someone who sets out from the plan would mark it short.
- **A course's sheet may spill onto a page that doesn't name its course.** By the style sheet's sizes, a squarish
  house's plan leaves room for about eight lines of its list of walls. I worked this out and didn't see it, as
  there's no browser here. Print a house of nine or more walls to check.
- **The search for nudges grows steeply.** A row of 16 rooms with 24 doors, lintels and a ring beam, in 15 cm
  block, took 9 s. Twice that row took 64 s. README.md gives about 5 s for 25 rooms.

### What was tried

All of it was on the built program, in a terminal, apart from the separate search.
- 46,000 cramped random houses, with walls from 5 cm long, openings from 5 cm wide, 1 to 13 courses, columns and
  concrete. Each was opened, and given `p`, `n`, `a` and `p`. None panicked or took over 8 s.
- 2,500 of those that couldn't be laid. The separate search found no bond for any of them either.
- 1,500 ordinary houses after `n` `a`, looking at the piers beside columns.
- Ctrl-C and Ctrl-Z straight after an edit, then `fg` or closing the terminal. The edit was kept each time, though
  it isn't on the disk while the program is suspended.
- Removing the whole folder while it's open. The screen warned, and quitting printed the drawing.
- An empty name, `-`, a file and a name that isn't UTF-8 as the folder, and running with no terminal. None panicked.
- Erasing a stretch, erasing twice, and the side view zoomed in. Esc and `[` that arrive together are read as one
  escape code, and swallow the next command.

The sheets still haven't been paged in a browser.
