# levelmap

Compiles game rooms that are drawn in characters into tile data. It picks each wall's tile from your
patterns, joins the rooms at doors with the same name, and writes a world map, a creature list and a
text preview.

    stet build                                                         # writes tmp/main
    tmp/main examples/tiles.level examples/keep.level                  # prints the preview
    tmp/main examples/tiles.level examples/keep.level --out tmp/keep   # writes all three files

```
       ┌─────────────┐┌────┬────┐
       │.............││....│....│
┌─────┐│..o...o...o..BB....│..r.│
│.@...AA......g......││.........│
└─────┘│..o...o...o..│└────┐....│
       │.............│     │....│
       └──E──────────┘     │....│
       ┌──E──────┐         └─C──┘
       │.........│        ┌──C──┐
       │..g......└───┐┌───┘.....│
       │....K........DD.......r.│
       │..g......┌───┘└───┐.r...│
       │.........│        └─────┘
       └─────────┘
```

It exits with 1 if the level is refused, and says where and why. It exits with 2 for a wrong command
line or a file that can't be read, and with 3 if the output can't be written.

## Writing a level
A level is one or more UTF-8 files of `legend`, `tile` and `room` sections, in any order. Each row of
a drawing begins with `|`. Indentation is free, and a line that begins with `//` is a comment.

```
legend
  wall #
  floor .
  door A cellar

tile wall
  |???
  |?#?
  |???

tile top_left ┌
  |?-?
  |-#=
  |?=?

room hall
  creature g goblin
  |#####
  |#.g.A
  |#####

room store
  |####
  |A..#
  |####
```

**Legends.** A `legend` section covers every room in every file. Entries under a `room` cover just that
room, and override the shared ones. A space is empty, and a creature stands on floor.

**Doors.** Each name is used by exactly two doors, in different rooms. A door has floor behind it and
nothing in front, which is the way it faces. For a wide doorway, draw several pairs side by side.

**Tiles.** `tile NAME CHARACTER` is followed by a 3 by 3 pattern with the wall in its middle. The
character is for the preview, and is `#` if you leave it out. A tile can have several patterns. Of
those that match a wall, the one with the most points wins, and the earlier one wins a tie. A wall that
nothing matches is refused.

| Symbol | The neighbor is | Points |
|-|-|-|
| `#` `.` `+` `_` | a wall, a floor, a door, empty | 3 |
| `=` | a wall or a door | 2 |
| `-` | a floor or empty | 2 |
| `!` | not a wall | 1 |
| `?` | anything | 0 |

## What it writes
(0, 0) is the world's top left corner, x grows to the east and y to the south.
- **world.json** has the `width` and `height`, the names of the `tiles`, and `rows` of positions in that
  list. 0 is empty, 1 is floor, 2 is a door, and your tiles follow in the order they're written. It also
  lists the `rooms` (`name`, `x`, `y`, `width`, `height`) and `doors` (`name`, `room`, `x`, `y`, `facing`).
- **creatures.json** lists each creature's `name`, `room`, `x` and `y`.
- **preview.txt** has one character for each square.

## What's proved, and what's tested
Proved, for any rooms and patterns once they've been read:
- Doors with the same name end up side by side, facing each other.
- A loop is only blamed if there's no way to line up all the doors.
- Rooms share nothing but walls, and they're refused for overlapping only if they'd share more. The
  compiled world has every square that was drawn, and no others.
- Given its neighbors, each wall gets the matching pattern with the most points, and the earliest in a
  tie. A pattern for a special case is never hidden by a more general one.
- No file is written unless the level has compiled.

Only tested:
- Reading the files, which includes the way each door faces, and finding a wall's neighbors.
- Which doors a refused loop names, and turning the compiled world into the three files. These and the
  neighbors are compared with a plain model on 8,000 random levels.
- That a level's own files aren't overwritten, that a full disk leaves the old output, and that two runs
  at once don't mix their files.
- Size. 10,000 rooms (1.4 million squares) take under a second. Memory is about 180 bytes a drawn square.
