# Reviews

## 2027-01-08, at 4045e8b

Two bugs, neither in the blocks or the counts. "The room" is README.md's 4 × 3 m room, with the
cursor at its northwest corner.

### Bugs

**1. A length that's typed as the help writes it, with a space, is dropped, and the edit is made with
another length.** The help says `90 d is 90 cm wide` and `30 L gives them a 30 cm bearing`, and shows
`320 →`. Type each of these in the room, with the space bar where there's a ␣:

| Keys | What was asked for | What the program did |
|-|-|-|
| `100→` `90␣d` | a door 0.90 wide | a door 1.00 wide |
| then `30␣L` | a 30 cm bearing | a 20 cm bearing, which the sheets print with no warning |
| `30L` `30␣L` | a 30 cm bearing | turned lintels off |
| `100→` `1.␣20v` | a window 1.20 wide | a window 0.20 wide |
| `w` `320␣→` Enter, in an empty folder | a 3.20 m wall | a 0.20 m wall |

The right answer is the length that was typed, or a refusal. The owner's rule 9 is "A typed length is
used exactly as written, or the command is refused and nothing changes." Here there's no message: the
number just leaves the status line, and the wrong edit is saved. NOTES.md does let a key that doesn't
edit ignore a number, but someone who copies the program's own help gets what rule 9 is there to stop.

**2. A drawing is lost without warning if house.json is replaced or removed while the house is open.**
Each of these starts with the room drawn in `casa`, and the program still running:
- In a second terminal, run `mv casa casa-old` and `tmp/main casa --sample`, and press `q`. `casa` now
  holds the two-room house. Press `H` in the first. The room is saved over the two-room house, which is
  gone, and `casa-old` doesn't get the change.
- Copy another house's house.json, such as a colleague's revision, over `casa/house.json`. Press `H`.
  The room is saved over it.
- Remove `casa/house.json`, and press `q`. The folder is left empty, and the room isn't printed on the
  terminal.

Each time the program says nothing, and exits with 0. The right answer is to keep the drawings, or to
warn before one is lost. Rule 7 is "A drawing is never lost".

### Gaps, for the owner to decide

These follow NOTES.md, but could hurt someone who builds from the sheets.
- **A nudge can change the blocks of courses that are already built, in every wall.** In the room,
  after `110→` `v` `L`, the keys `n` Enter move a window that starts in course 6 by 10 cm. All 35 blocks
  of course 1 change places. Neither the screen nor the sheets say so, and NOTES.md warns of this only
  for `L` and `R`. The sheets have no date, so old and new pages can be mixed up.
- **A bearing needn't have wall under it.** `100→` `d` `105→` `v` `30L` leaves a 5 cm pier under a 2.85 m
  lintel, with no warning. With `100→` for `105→` there's no pier, and still no warning. Nor is there one
  with `f` for that `v`, where the door's east bearing is on blocks that will be taken out.
- **A ring beam can be broken with no warning.** After `100→` `d` `10]` `R`, the door cuts a meter out of
  it. So does a future doorway. The drawings show the break, but the engineer's lists don't.
- **A 5 cm stub counts as a tie.** `25→` `d` has no untied place, where `20→` `d` has one.

### What was tried

All of it was on the built program, in a terminal.
- 1,500 random houses, in both thicknesses, with and without columns and concrete. A separate checker
  read their sheets for gaps, overlaps, clear openings, free future doorways, joints in line, each wall's
  list of pieces, the order, and the volume of lintels and beams. It found nothing.
- The same houses after `n` `a`, and after one nudge. Each change saved cuts, and none added slivers or
  untied places, or shortened a bearing. The ticket's five houses gave its savings, and `u` and `r` went
  back and forth.
- The same houses mirrored. Six differed by 6 to 12 cuts, so the fewest isn't always found, as README.md
  says.
- 1,500 runs of 120 random commands, on terminals from 1 × 1 to 200 × 60. None panicked. Those that could
  be printed passed the checker, and printed the same after being opened again.
- Corners with short stubs, and steps in a wall of under 80 cm. Only a 25 cm step in 20 cm block couldn't
  be laid.
- A house.json that's empty, cut short, doubled, another program's, or a link out of the folder. Each was
  refused. A second copy through a linked folder was refused too. A house inside another's folder, a
  folder with HTML in its name, and closing the terminal just after an edit all worked.
- The whole plot at 40 courses took 1 s to draw, nudge and print. 25 rooms with 30 doors took 4 s.

The sheets weren't paged in a browser.
