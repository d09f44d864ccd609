# Reviews
Each is as it was written. The bug of 2027-01-07 has since been fixed, and the owner has settled the
questions of both. NOTES.md and README.md have today's rules.

## 2027-01-06, at 9cfa6fd (after pins)
**No bug was found.**

### What was tried, on the built program
- 4,000 random levels against a model written for this review, with shared walls, loops, materials,
  grounds, tied patterns, margins and pins, in two files. All three outputs agreed on 3,033, and both
  refused the other 967.
- One misplaced door in each of 240 grids of up to 14,400 rooms. Each message named a loop of four
  doors, with that door among them.
- Odd `at` lines (signs, other scripts' digits, numbers beyond 64 bits, wrong places), pins that
  disagree, and a pinned room inside another's courtyard.
- Quotes and emoji in names, `|` and `/` in a legend, CR LF, a byte-order mark, UTF-16, the same file
  twice, pipes as input, the preview as input, and the keep cut short at every byte.
- Outputs that are links, folders, pipes or one of the inputs, six runs at once into one folder, and
  signals during a save.
- Size. `at 9999 9999`, a chain of 50,000 rooms, 20,000 files and a room of a million creatures each took
  under 2 seconds. The slowest was far-fetched: 6,561 wall patterns on 490,000 walls took 18.

### For the owner to decide
Each of these follows README.md and NOTES.md, but could hurt a user. All were seen.
1. **Should a pin hold a room's contents still, too?** It holds just the corner. With `at 5 5`, the goblin
   in `|#g#` is at (6, 5). Move the west wall out, as in `|#..g#`, and it's at (8, 5), with no warning.
   That's what the ticket asks for, but it would break cutscenes and saved games as the bridge did.
2. **Should a room pinned at x = 0 be able to get a bridge to its west?** It's refused: "room bridge would
   reach 6 squares over the map's west edge". So a team can't both keep today's coordinates and grow
   beyond today's west or north edge. NOTES.md asks this too, and whether a pinned room may stand apart.
3. **Should a room that isn't walled in get a warning?** Without the last three lines of keep.level, the
   run exits with 0, and writes a crypt with no south wall and one goblin fewer.
4. **Should a pattern for a material that no legend names be refused?** With `tile shore ≈ for watr` in
   baths.level, the run exits with 0, and the pool has no shore.
5. **Should the three files be replaced as one?** A kill aimed just after world.json was replaced left the
   new map beside the old creature list in 99 tries of 100. The moment is brief, and the run doesn't
   exit with 0, but the files carry no mark of which run wrote them.

## 2027-01-07, at bcd4742 (where the last review didn't look)
**One bug was found.** It isn't fixed.

### Bug: a failed save of a large map leaves the new map beside the old creature list
**Input.** The keep, with its gatehouse pinned at (6000, 6000), saved over an earlier output, when one
of the other two files can't be written:

    tmp/main examples/tiles.level examples/keep.level --out tmp/keep
    sed 's/^room gatehouse/&\n  at 6000 6000/' examples/keep.level > tmp/pinned.level
    mv tmp/keep/preview.txt tmp/keep/p.txt && ln -s p.txt tmp/keep/preview.txt
    tmp/main examples/tiles.level tmp/pinned.level --out tmp/keep

**The right answer** is to exit with 3 and leave all three files as they were. NOTES.md says that each
is replaced "after all three have been written", and that with a symbolic link the run "writes nothing".
README.md says that "a disk with no room for the new files leaves the old ones".

**What it did.** It exited with 3, but the last good world.json was gone. The new one has the gatehouse
at (6000, 6000), while the old creatures.json has the player at (2, 3), and every creature on an empty
square. The message names only preview.txt. The same mix was left by:
- a folder named preview.txt
- a disk that fills up as creatures.json is written (strace made that one write fail with ENOSPC)
- Ctrl-C at 70%, 80% or 90% of a 2.8-second run with `at 9999 9999`. So here it isn't the brief moment
  of question 5 above.

It takes a large world.json, with or without a pin. `at 5700 5700` leaves the old files alone, and
`at 5800 5800` (68 MB) doesn't. Nor does an L of 1,001 rooms with no pin (72 MB).

### What else was tried, on the built program
- Some 40 command lines, with each way to write `--out`, names that look like options or aren't UTF-8,
  and paths that come back to a level's own folder through `..`.
- Standard streams that are full or closed. Other files in the output folder, an output's own
  permissions, a hard link to one, and the temporary files that an interrupted run leaves.
- 3,000 random levels with irregular loops, tabs, CR LF and characters beyond ASCII. In all 2,400 refused
  loops, the doors' order, their places and the distance were right. In all 396 collisions, both places
  had the kind of square that the message named.
- Pasting the pattern that a refusal suggests, 1,683 times in 100 random rooms. Each room then compiled.
- Odd characters in a legend, keywords as names, comments after an entry, and empty files.
- Shapes. A row of 2 million squares, a column of a million, 50,000 materials, 200,000 legends and a ring
  of 50,000 rooms, closed or not, each took under 2 seconds.

### For the owner to decide
None of these is clearly wrong, but each could hurt a user. All were seen, and the five above are still open.
1. **Should a room's entries be allowed after its drawing?** Comment out a room's heading and drawing, but
   not its `at 3 1`, and the room above is pinned there with no warning. One of the ticket's cases has a
   pin after the drawing, so refusing that would change the rules.
2. **Should right-to-left letters be refused in a legend?** The row `|אגבבא` compiles with the creature
   `ג` at x = 1. An editor that lays Hebrew out from the right would show it at x = 3.
3. **Should one tile be allowed two preview characters?** With `tile w X` and `tile w Y`, the preview
   shows two different walls where the map has one tile, which could hide a name that was copied by mistake.
4. **Does the preview of a sprawling level have to be fast?** An L of 2,001 rooms prints in 2 seconds, but
   one of 10,001 takes 82, for just 420 KB. README.md says that 10,000 rooms take under a second. That
   L is far-fetched, though, since its world.json would be about 7 GB.
