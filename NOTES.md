# Notes

## Open questions
SPEC.md is a short brief. Where it's silent, this is what the program does today.
- **What if two matching patterns are equally specific?** The one that's written first wins, in the
  order of the files on the command line. The other choice was to refuse the level.
- **May walls overlap?** Yes, since the spec only protects floors. But a wall may not stand on another
  room's floor or door, because one of the two would have to be lost.
- **Does a wall's tile depend on the room next door?** No. The spec picks tiles before it places rooms,
  so a wall sees its own room's drawing. A wall that several rooms share sees all of their drawings,
  so that two corners become a junction.
- **May a door lead nowhere, or a room stand apart?** No. Both are refused, since a misspelled door
  name looks just like that. An exit from the level can be drawn as a creature.
- **May a room be turned or mirrored to fit?** No. Rooms only move.

## Rules that must always hold
1. Two doors with the same name end up side by side, facing each other.
2. No two rooms claim the same floor square, and nothing that we drew is lost under another room.
3. Each wall gets the tile of the most specific pattern that matches its neighbors.
4. A loop of rooms that can't close is refused, and the message names the doors of that loop. A loop
   that can close is never blamed.
5. The map, the creature list and the preview show the same world, with each creature where we drew it.
6. A level that's refused leaves the last good output alone, and no run overwrites a level's files.
