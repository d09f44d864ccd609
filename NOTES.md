# Notes

## Open questions
SPEC.md is a short brief. Where it's silent, this is what the program does today.
- **What if two matching patterns are equally specific?** The one that's written first wins, in the
  order of the files on the command line. The other choice was to refuse the level.
- **May walls overlap?** Yes, since the spec only protects floors. But a wall may not stand on another
  room's floor or door, because one of the two would have to be lost.
- **Does a wall's tile depend on the room next door?** No. The spec picks tiles before it places rooms,
  so a wall sees its own room's drawing. A wall that several rooms share sees all of their drawings,
  so that two corners become a junction. So `_` matches a square that only the room next door draws,
  and two walls that stand back to back both get an outside edge. The other choice is to pick tiles
  from the finished map.
- **May a door lead nowhere, or a room stand apart?** No. Both are refused, since a misspelled door
  name looks just like that. An exit from the level can be drawn as a creature.
- **May a room be turned or mirrored to fit?** No. Rooms only move.
- **Must the three files change as one?** Each is replaced whole, after all three have been written.
  But a kill, a power cut or a disk error as they're put in place may leave some old and some new,
  until the next run. Such a run never exits with 0. The other choice is to replace the whole folder,
  which could then hold nothing else.
- **When several loops can't close, must it name the shortest?** No. It names the shortest of up to 100
  that it tries, near the first room. That's usually short, but with several misplaced doors it can be
  a long loop where a short one is broken too. Always finding the shortest is slow on a large level.

## Rules that must always hold
1. Two doors with the same name end up side by side, facing each other.
2. No two rooms claim the same floor square, and nothing that we drew is lost under another room.
3. Each wall gets the tile of the most specific pattern that matches its neighbors.
4. A loop of rooms that can't close is refused, and the message names the doors of that loop. A loop
   that can close is never blamed.
5. After a run that succeeds, the map, the creature list and the preview show the same world, with each
   creature where we drew it.
6. A level that's refused leaves the last good output alone, and no run overwrites a level's files.

## Other rules that a user would notice
- A run reports only the first fault that it finds.
- A refused loop's doors are named in the order that you'd walk it.
- A name is one word, and upper and lower case differ. No two rooms have the same name, and a wall's
  tile can't be called `empty`, `floor` or `door`.
- A name has only visible characters, so a no-break space is refused. A joiner or a variation selector
  may follow a character that isn't ASCII. Names are compared exactly, so `é` isn't `e` with an accent added.
- A line ends with LF or CR LF. Any other line break inside a line is refused, even in a comment.
- A legend's or a tile's character is visible and one column wide, so that rows line up as they look.
  That rules out most emoji.
- A character has one meaning in the shared legend, and one in a room's. Repeating an entry is fine.
- No blank line or comment may come between a drawing's rows. A bare `|` is an empty row.
- A room doesn't have to be walled in.
- A run that's killed may leave hidden temporary files in the output folder, until the next run.
- If an output file is a symbolic link, the run exits with 3 and writes nothing.
- If an output file would replace one of the level's files, the run exits with 2 and writes nothing.
