# levelmap

Compiles game rooms that are drawn in characters into tile data. It picks each square's tile from your
patterns, joins the rooms at doors with the same name, and writes a world map, a creature list and a
text preview.

    stet build                                                         # writes tmp/main
    tmp/main examples/tiles.level examples/keep.level                  # prints the preview
    tmp/main examples/tiles.level examples/keep.level --out tmp/keep   # writes all three files

```
       ┌─────────────┐┌────┬────┐
       │.............││....│....│
┌─────┐│..o...o...o..BB....│..r.│
│.@...AA......g......││.........│
└─────┘│..o...o...o..│└────┐....│
       │.............│     │....│
       └──E──────────┘     │....│
       ┌──E──────┐         └─C──┘
       │.........│        ┌──C──┐
       │..g......└───┐┌───┘.....│
       │....K........DD.......r.│
       │..g......┌───┘└───┐.r...│
       │.........│        └─────┘
       └─────────┘
```

It exits with 1 if the level is refused, and says where and why. It exits with 2 for a wrong command
line or a file that can't be read, and with 3 if the output can't be written. A closed pipe, as with
`| head`, ends it quietly with 141. An output file can't be a symbolic link, so to write into the game's
own folder, give that folder to `--out`, or make the output folder a link to it.

A level's file can't be read if it's a link inside the output folder that leads out of it, as with a link
to a shared tiles.level and `--out .`. Name the real file, or use another output folder.

## Writing a level
A level is one or more UTF-8 files of `legend`, `tile` and `room` sections, in any order. Each row of
a drawing begins with `|`. Indentation is free, and a line that begins with `//` is a comment. A file
with rooms is refused if it's given twice, but one without them may be.

```
legend
  wall #
  floor .
  door A cellar

tile wall
  |???
  |?#?
  |???

tile top_left ┌
  |?-?
  |-#=
  |?=?

room hall
  creature g goblin
  |#####
  |#.g.A
  |#####

room store
  |####
  |A..#
  |####
```

**Legends.** A `legend` section covers every room in every file. Entries under a `room` cover just that
room, and override the shared ones. A space is empty, and a creature stands on floor.

**Doors.** Each name is used by exactly two doors, in different rooms. A door has floor behind it and
nothing in front, which is the way it faces. For a wide doorway, draw several pairs side by side.

**Tiles.** `tile NAME CHARACTER` is followed by a 3 by 3 pattern. Its middle is `#`, `.` or `+`, and
says whether it's for walls, floors or doors. Of the patterns that match a square, the one with the most
points wins, and the earlier one wins a tie, in the order of the files on the command line. A tile can have
several patterns, all for the same kind and material, and a pattern that no square uses is fine.

| Symbol | The neighbor is | Points |
|-|-|-|
| `s` | of the middle's kind, with its material, or like it with none | 4 |
| `#` `.` `+` `_` | a wall, a floor, a door, empty | 3 |
| `=` | a wall or a door | 2 |
| `-` | a floor or empty | 2 |
| `!` | not a wall | 1 |
| `x` | anything that `s` isn't, including empty | ½ |
| `?` | anything | 0 |

Only `s` and `x` look at materials. A floor or a door sees only its own room's drawing, so a door has
empty space in front of it, and a middle row of `.+_` picks out those that face east.

A floor or a door with no material keeps the plain tile if no pattern matches it. Any other square that
nothing matches is refused, which catches a misspelled material. The message draws a pattern that would do.

The tile's character is for the preview. If you leave it out, a wall shows as `#`, and a floor or a door
as you drew it. A creature always shows as itself, and the map has its floor's tile there.
If two patterns of one tile give different characters, the level is refused, which catches a pattern that
was copied without changing its name. A pattern may still leave it out, and different tiles may share one.

## Materials
Any legend entry may end with a material, which is a name of your choice. A heading that ends with
`for MATERIAL` makes a pattern for just that material. Without `for`, it's just for squares with none.

```
legend
  ground marble
  wall % brick
  floor .
  floor ~ water
  door A gate iron
  creature e eel water

tile pool for water
  |???
  |?.?
  |???

tile shore ≈ for water
  |?x?
  |?.?
  |?s?
```

- A creature's material is that of the floor under it.
- `ground` gives its material to every floor and creature whose own entry names none, whether that entry
  is shared or a room's. A room's `ground` overrides the shared one. Two different grounds in one room,
  or in the shared legend, are refused.
- Rooms may share a wall only if they all give it the same material, or all give it none.
- Paired doors may differ in material.

`tmp/main examples/baths.level` has a pool, walls of stone and of brick, and doors that face each way:

```
████████████
█..........█▒▒▒▒▒▒▒
█..≈≈≈≈≈≈..█▒,,,,,▒
█..~~e~~~..><,,@,,▒
█...~~~~...█▒,,,,,▒
█..........█▒▒▒▒▒▒▒
███v████████
 ▒▒^▒▒▒▒
 ▒.....▒
 ▒▒▒▒▒▒▒
```

## Pins
Adding a room to the west or the north moves all the others on the map. To keep a room's coordinates
as they are, pin it with a line `at X Y` among its entries:

```
room gatehouse
  at 40 30
  |#######
  |#.@...A
  |#######
```

The room's `x` and `y` in the map are then 40 and 30. They're the top left corner of the smallest
rectangle around its squares, so blank margins in the drawing don't count. The rooms that aren't pinned
follow by their doors, and no square's tile changes.

- X and Y are whole numbers from 0 to 9999, written with the digits 0 to 9 alone. A room may repeat its
  pin, but two different ones are refused.
- Any room may be pinned, in any file, and so may several. Each still needs doors that join it to the
  rest. If two pins disagree with the doors, the level is refused, and the message says where the doors
  put the later room.
- The map still begins at (0, 0). Any space to the west and the north is empty: tile 0 in the map, and
  leading spaces and blank lines in the preview.
- **Leave space to grow.** If a pin would put any square west or north of (0, 0), the level is refused,
  and the message says which room reaches farthest, and by how much. But empty squares are written too,
  so `at 9999 9999` makes a world.json of 200 MB.

## What it writes
(0, 0) is the map's top left corner, x grows to the east and y to the south. The map ends with the last
column and the last row that have a square. With no pin, it begins with the first ones too.
- **world.json** has the `width` and `height`, the names of the `tiles`, and `rows` of positions in
  that list. 0 is empty, 1 is plain floor, 2 is a plain door, and your tiles follow in the order
  they're written. Two more lists are as long as `tiles`, and in its order: `kinds` has "empty",
  "wall", "floor" or "door", so the game knows what's solid, and `materials` has a name or null. It
  also lists the `rooms` (`name`, `x`, `y`, `width`, `height`) and `doors` (`name`, `room`, `x`, `y`,
  `facing`).
- **creatures.json** lists each creature's `name`, `room`, `x` and `y`.
- **preview.txt** has one character for each square, as far as the last one in each row.

The map lists empty squares too, so its size, and the time to save it, grow with its width times its
height. An L of 1,001 rooms, each 7 by 5, makes a world.json of 18 MB, and one of 10,001 makes 1.8 GB. The
preview's time follows only what's drawn and what's printed, which includes the spaces before a square.

## What's proved, and what's tested
The proofs begin once each line of the files has been parsed, and end with the tiles and lists that are
ready to be written. Parsing the lines and writing the three files are only tested.

Proved:
- **Reading.** No room or pattern is lost, added or put out of order. Each room has just the squares,
  creatures and doors that its drawing and the legends give it, and its own entries override the shared
  ones. Each square has its entry's material. A floor whose entry names none has the room's ground, or
  else the shared one. All of a tile's patterns have one kind and material, and no two of them give
  different characters.
- **Doors.** In its own room, each door has floor behind it and nothing in front. It has one partner, in
  another room, and they end up side by side, facing each other.
- **Squares.** The world has every square that was drawn, and no others. Rooms overlap only at walls of
  the same material.
- **Tiles.** A square's neighbors come from the room or rooms that draw it. Of the patterns for its kind
  and material, it gets the matching one with the most points, and the earliest in a tie. It keeps a
  plain tile only if it's a floor or a door with no material that nothing matches.
- **Special cases.** A pattern for a special case is never hidden by a more general one, even with `s`
  and `x`. A special case allows no more than the other pattern at any neighbor, and less at one or more.
- **Loops.** A loop is only blamed if its doors are the level's own, and can't all be lined up wherever
  the rooms go. The distance that's found is how far the last door misses by. At most 100 broken loops
  are searched for.
- **Pins.** A pinned room's `x` and `y` are exactly its two numbers, and no square is off the map. A room
  with two different pins is refused.
- **No wrong refusals.** Once its rooms and patterns have been read, a level is refused only if:
  - a door doesn't have exactly one partner, in another room and facing the opposite way
  - a room stands apart, or the doors can't all be lined up
  - rooms would share more than walls of one material
  - a square that needs a pattern has none that matches
  - two pins disagree with the doors, or a pin would put a square off the map
- **What's ready to be written.** Each square has the number and the preview character that its tile
  calls for. At that number, `kinds` and `materials` have the kind and the material that were drawn there.
  Each creature and door is listed once, where it was drawn, on a floor or a door of the map. Each room's
  rectangle fits tightly around its squares. So does the map, except to the west and the north if
  there's a pin. The end that's found for each row of the preview is just after its last square.
- **Saving.** No file is written unless the level has compiled. The step that saves is given that level's
  world and the `--out` folder. It puts no file in place until the text of all three has been made, at
  any size. That the text has reached the disk by then, and what it says, are only tested.

Checked on every call, and not proved: that a refused loop's doors lead from room to room and back to
the start. A library finds that path, and the program would stop with a panic if it didn't join up.

The proofs are about runs that end without a panic. That no level causes one is only tested, on damaged
and random levels.

Only tested:
- Parsing: each line's names, characters and numbers (a pin's too), which heading it's under, and that
  the sections keep the order of the files on the command line.
- That two grounds in one room are refused, and so is a file with rooms that's given twice.
- That a level is refused while it's being read only for a real fault.
- The exit codes, and the words and places in every message, including the one for an output that's a link.
- What each pattern symbol allows, how a pattern's points are counted, and that a floor or a door with no
  material needs no pattern. The proofs take those from the program itself.
- That a refused loop has no door that it could do without, and that a short one is found around one
  misplaced door in a grid. It isn't always the shortest.
- Writing: that all three files are saved, with each square in its own row and column, the empty space
  that a pin leaves, and every room, door and creature.
- The order of the tiles' numbers.
- That a link, a folder, a full disk or Ctrl-C leaves all the old files if it comes before the new ones
  are written, even when those are large.
- That a level's own files aren't overwritten, that an interrupted save leaves each file whole, and that
  two runs at once don't mix their files.
- Size. 10,000 rooms (1.4 million squares) take under a second if they're close together, and so does
  the preview of an L of 10,001 whose arms run east and south. Memory is about 220 bytes a drawn square.
  Patterns for other kinds and materials don't slow a square down. Pinned at (9999, 9999), one room takes
  about 3 seconds to save and 10,000 take about 11, in no more memory.

All three files, or the reason for a refusal, are compared with a plain model on 8,000 random levels,
and on the same again with materials, grounds and patterns for floors and doors. Both sets are run again
with pins, some of which can't be kept. They have ragged rooms with margins, rooms with their own
legends, spoiled doors and missing patterns, and are spread over several files.
