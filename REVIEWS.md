# Reviews

## 2027-01-06, at 9cfa6fd (after pins)
**No bug was found.**

### What was tried, on the built program
- 4,000 random levels against a model written for this review, with shared walls, loops, materials,
  grounds, tied patterns, margins and pins, in two files. All three outputs agreed on 3,033, and both
  refused the other 967.
- One misplaced door in each of 240 grids of up to 14,400 rooms. Each message named a loop of four
  doors, with that door among them.
- Odd `at` lines (signs, other scripts' digits, numbers beyond 64 bits, wrong places), pins that
  disagree, and a pinned room inside another's courtyard.
- Quotes and emoji in names, `|` and `/` in a legend, CR LF, a byte-order mark, UTF-16, the same file
  twice, pipes as input, the preview as input, and the keep cut short at every byte.
- Outputs that are links, folders, pipes or one of the inputs, six runs at once into one folder, and
  signals during a save.
- Size. `at 9999 9999`, a chain of 50,000 rooms, 20,000 files and a room of a million creatures each took
  under 2 seconds. The slowest was far-fetched: 6,561 wall patterns on 490,000 walls took 18.

### For the owner to decide
Each of these follows README.md and NOTES.md, but could hurt a user. All were seen.
1. **Should a pin hold a room's contents still, too?** It holds just the corner. With `at 5 5`, the goblin
   in `|#g#` is at (6, 5). Move the west wall out, as in `|#..g#`, and it's at (8, 5), with no warning.
   That's what the ticket asks for, but it would break cutscenes and saved games as the bridge did.
2. **Should a room pinned at x = 0 be able to get a bridge to its west?** It's refused: "room bridge would
   reach 6 squares over the map's west edge". So a team can't both keep today's coordinates and grow
   beyond today's west or north edge. NOTES.md asks this too, and whether a pinned room may stand apart.
3. **Should a room that isn't walled in get a warning?** Without the last three lines of keep.level, the
   run exits with 0, and writes a crypt with no south wall and one goblin fewer.
4. **Should a pattern for a material that no legend names be refused?** With `tile shore ≈ for watr` in
   baths.level, the run exits with 0, and the pool has no shore.
5. **Should the three files be replaced as one?** A kill aimed just after world.json was replaced left the
   new map beside the old creature list in 99 tries of 100. The moment is brief, and the run doesn't
   exit with 0, but the files carry no mark of which run wrote them.
