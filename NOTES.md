# Notes

## Open questions
SPEC.md is a short brief. Where it's silent, this is what the program does today.
- **What if two matching patterns are equally specific?** The one that's written first wins, in the
  order of the files on the command line. The other choice was to refuse the level.
- **May walls overlap?** Yes, since the spec only protects floors. But a wall may not stand on another
  room's floor or door, because one of the two would have to be lost.
- **Does a wall's tile depend on the room next door?** No. The spec picks tiles before it places rooms,
  so a wall sees its own room's drawing. A wall that several rooms share sees all of their drawings,
  so that two corners become a junction.
- **May a door lead nowhere, or a room stand apart?** No. Both are refused, since a misspelled door
  name looks just like that. An exit from the level can be drawn as a creature.
- **May a room be turned or mirrored to fit?** No. Rooms only move.

## Rules that must always hold
1. Two doors with the same name end up side by side, facing each other.
2. No two rooms claim the same floor square, and nothing that we drew is lost under another room.
3. Each wall gets the tile of the most specific pattern that matches its neighbors.
4. A loop of rooms that can't close is refused, and the message names the doors of that loop. A loop
   that can close is never blamed.
5. The map, the creature list and the preview show the same world, with each creature where we drew it.
6. A level that's refused leaves the last good output alone, and no run overwrites a level's files.

## Other rules that a user would notice
- A run reports only the first fault that it finds.
- When several loops can't close, it names a short one, in the order that you'd walk it.
- A name is one word, and upper and lower case differ. No two rooms have the same name, and a wall's
  tile can't be called `empty`, `floor` or `door`.
- A legend's or a tile's character is visible and one column wide, so that rows line up as they look.
  That rules out most emoji.
- A character has one meaning in the shared legend, and one in a room's. Repeating an entry is fine.
- No blank line or comment may come between a drawing's rows. A bare `|` is an empty row.
- A room doesn't have to be walled in.
- Each output file is replaced whole. A run that's killed as it puts the three in place may leave some
  old and some new, until the next run.
- If an output file would replace one of the level's files, the run exits with 2 and writes nothing.
