# Notes

## Rules that must always hold
1. Two doors with the same name end up side by side, facing each other.
2. No two rooms claim the same floor square, and nothing that we drew is lost under another room. So
   rooms overlap only where they all draw a wall, and all give it the same material or all give it none.
3. Each square gets the tile of the most specific pattern for its kind and material that matches its
   neighbors, so a pattern for a special case is never hidden by a more general one, with `s` and `x`
   too. If none matches, a floor or a door with no material keeps tile 1 or 2, and any other square is
   refused.
4. No tile is given two different preview characters in a level that compiles, even if no square uses it.
5. A loop of rooms that can't close is refused, and the message names the doors of that loop. A loop
   that can close is never blamed.
6. After a run that succeeds, the map, the creature list and the preview show the same world, with each
   creature where we drew it. Every square's tile has the kind and material that we drew there, as the
   map itself lists them.
7. The map begins at (0, 0), and ends with the last column and the last row that have a square.
8. A pinned room is listed in the map at exactly its two numbers. A pin never changes a square's tile,
   pulls doors apart or cuts a square off the map: a level whose pins can't be kept is refused.
9. No run overwrites a level's files. The last good output is left alone until the level has compiled and
   all three new files have been written, at any size, and then each is replaced whole. A kill, a power
   cut or a disk error as they're put in place may leave some old and some new until the next run, but
   such a run never exits with 0.

## Other rules that a user would notice
### Reading a level
- A run reports only the first fault that it finds.
- A file is "given twice" only if it's spelled the same way. Under two spellings, its first room clashes
  with itself, and the message has both.
- A line ends with LF or CR LF. Any other line break inside a line is refused, even in a comment.
- A name is one word of visible characters, so a no-break space is refused. A joiner or a variation
  selector may follow a character that isn't ASCII. Names are compared exactly, so upper and lower case
  differ, and `é` isn't `e` with an accent added.
- No two rooms have the same name, and a tile can't be called `empty`, `floor` or `door`. A material can.
- A legend's or a tile's character is visible and one column wide, so that rows line up as they look.
  That rules out most emoji. Right-to-left letters are allowed, and count in the order that they're stored.
- A character has one meaning in the shared legend, and one in a room's. Repeating an entry is fine,
  and so is repeating a `ground`. Entries are compared as they're written, so `floor .` and
  `floor . moss` differ even under `ground moss`.
- A room can change the shared ground, but can't go back to having none.
- A room's entries and its pin may come after its drawing.
- No blank line or comment may come between a drawing's rows. A bare `|` is an empty row.

### Rooms and tiles
- Rooms only move. They're never turned or mirrored to fit.
- A room doesn't have to be walled in. An exit from the level can't be a door, but can be drawn as a creature.
- A refused loop's doors are named in the order that you'd walk it. When several loops can't close, the
  one that's named is the shortest of up to 100 that are tried, near the first room. It may not be the
  shortest of all.
- A wall's tile doesn't depend on the room next door. It sees its own room's drawing, and a wall that
  several rooms share sees all of their drawings, so that two corners become a junction. So `_` and `x`
  match a square that only the room next door draws, and two walls that stand back to back both get an
  outside edge.
- A material needs a pattern only where it's drawn, so a misspelled one that no square has isn't caught.

### Pins
- Pins are compared as numbers, so `at 03 2` repeats `at 3 2`.
- A pin holds only a room's corner. Moving its west wall out moves all that's inside it.
- The limit of 9999 is on a pin's numbers. A room may reach beyond it, or follow its doors there.
- Pins are checked against the doors and the map's edges only once the level has no other fault. The
  first pinned room places the map, so a later pin that disagrees with it is the one that's blamed.

### Saving
- If an output file would replace one of the level's files, the run exits with 2 and writes nothing.
- If an output file is a symbolic link, the run says so in one line, writes nothing and exits with 3. It
  exits with 2 if the link stays in the output folder, and leads to one of the level's files. A link
  that goes through another link outside the folder has left it, even if that other link is `--out` itself.
- A run that's killed may leave hidden temporary files in the output folder, until the next run.
