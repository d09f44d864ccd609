# Notes

## Open questions
- Should a level's file be readable if it's a link inside the output folder that leads out of it, as with
  a shared tiles.level and `--out .`? The run exits with 2, says that access is denied, and gives advice
  on package.stet. Reading it would take more access than the program has.

## Rules that must always hold
1. Two doors with the same name end up side by side, facing each other.
2. No two rooms claim the same floor square, and nothing that we drew is lost under another room. So
   rooms share a wall only if they all give it the same material, or all give it none.
3. Each square gets the tile of the most specific pattern for its kind and material that matches its
   neighbors. If there's none, a floor or a door with no material keeps tile 1 or 2, and any other
   square is refused.
4. A loop of rooms that can't close is refused, and the message names the doors of that loop. A loop
   that can close is never blamed.
5. After a run that succeeds, the map, the creature list and the preview show the same world, with each
   creature where we drew it.
6. A level that's refused leaves the last good output alone, and no run overwrites a level's files.
7. Every square's tile has the kind and material that we drew there, as the world map itself lists them.
8. A pattern for a special case is never hidden by a more general one, with `s` and `x` too. A special
   case allows no more than the other pattern at any neighbor, and less at one or more.
9. A level from before materials gives the same output, apart from the lists `kinds` and `materials`,
   and about as fast, unless it breaks rule 13.
10. In every world map that's written, a pinned room is listed at exactly its two numbers. A pin never
    pulls doors apart or cuts a square off the map: a level whose pins would do either is refused.
11. The map begins at (0, 0), and ends with the last column and the last row that have a square. Pinning
    changes no square's tile.
12. A save that fails before all three files are written leaves the last good output alone, at any size.
13. No tile is given two different preview characters in a level that compiles, even if no square uses it.

## Other rules that a user would notice
- Of two matching patterns with the same points, the one that's written first wins, in the order of the
  files on the command line.
- Walls may overlap, but a wall may not stand on another room's floor or door.
- A square's tile doesn't depend on the room next door. It sees its own room's drawing, and a wall that
  several rooms share sees all of their drawings, so that two corners become a junction. So `_` and `x`
  match a square that only the room next door draws, and two walls that stand back to back both get an
  outside edge.
- A door that leads nowhere is refused, and so is a room that stands apart, even if it's pinned. An exit
  from the level can be drawn as a creature.
- Rooms only move. They're never turned or mirrored to fit.
- Each of the three files is replaced whole, after all three have been written. A kill, a power cut or a
  disk error as they're put in place may leave some old and some new, until the next run. Such a run
  never exits with 0.
- When several loops can't close, the one that's named is the shortest of up to 100 that are tried, near
  the first room. It may not be the shortest of all.
- A run reports only the first fault that it finds.
- A file is "given twice" only if it's spelled the same way. Under two spellings, its first room clashes
  with itself, and the message has both.
- A refused loop's doors are named in the order that you'd walk it.
- A name is one word, and upper and lower case differ. No two rooms have the same name, and a tile
  can't be called `empty`, `floor` or `door`. A material can.
- A name has only visible characters, so a no-break space is refused. A joiner or a variation selector
  may follow a character that isn't ASCII. Names are compared exactly, so `é` isn't `e` with an accent added.
- A line ends with LF or CR LF. Any other line break inside a line is refused, even in a comment.
- A legend's or a tile's character is visible and one column wide, so that rows line up as they look.
  That rules out most emoji. Right-to-left letters are allowed, and count in the order that they're stored.
- A character has one meaning in the shared legend, and one in a room's. Repeating an entry is fine,
  and so is repeating a `ground`. Entries are compared as they're written, so `floor .` and
  `floor . moss` differ even under `ground moss`.
- Pins are compared as numbers, so `at 03 2` repeats `at 3 2`.
- There are no negative coordinates, so nothing can be added to the west of a room that's pinned at x = 0.
- A pin holds only a room's corner. Moving its west wall out moves all that's inside it.
- A room's entries and its pin may come after its drawing.
- The limit of 9999 is on a pin's numbers. A room may reach beyond it, or follow its doors there.
- Pins are checked against the doors and the map's edges only once the level has no other fault. The
  first pinned room places the map, so a later pin that disagrees with it is the one that's blamed.
- A room can change the shared ground, but can't go back to having none.
- A material needs a pattern only where it's drawn, so a misspelled one that no square has isn't caught.
- No blank line or comment may come between a drawing's rows. A bare `|` is an empty row.
- A room doesn't have to be walled in.
- A run that's killed may leave hidden temporary files in the output folder, until the next run.
- If an output file is a symbolic link, the run says so in one line, writes nothing and exits with 3. It
  exits with 2 if the link stays in the output folder, and leads to one of the level's files. A link
  that goes through another link outside the folder has left it. The output folder itself may be a link.
- If an output file would replace one of the level's files, the run exits with 2 and writes nothing.
