# levelmap

levelmap is a command for a game team that draws its rooms in characters. It picks each square's tile
from patterns that you supply, and joins the rooms at the doors that have the same name. It then writes a
world map, a creature list and a text preview.

## A first level
This is examples/first.level. It has a legend, two wall tiles, and two rooms that share the door `A`.

```
legend
  wall #
  floor .
  creature g goblin
  door A cellar

tile wall
  |???
  |?#?
  |???

tile across ─
  |???
  |=#=
  |???

room hall
  |#####
  |#.g.A
  |#####

room store
  |####
  |A..#
  |####
```

From the project's folder, build the program and give it the level:

    stet build
    tmp/main examples/first.level

It prints the preview. The doors have been lined up, and each wall that has a wall or a door on its left
and its right has become `across`.

```
#───##──#
#.g.AA..#
#───##──#
```

To save world.json, creatures.json and preview.txt for the game, name a folder for them:

    tmp/main examples/first.level --out tmp/first

There are two larger examples. `tmp/main examples/tiles.level examples/keep.level` has a full set of wall
tiles and a loop of rooms, and `tmp/main examples/baths.level` has a pool and walls of two materials.

## Writing a level
A level is one or more UTF-8 files of `legend`, `tile` and `room` sections, in any order. Each row of
a drawing begins with `|`. Indentation is free, and a line that begins with `//` is a comment. A file
with rooms is refused if it's given twice, but one without them may be.

**Legends.** A `legend` section covers every room in every file. Entries under a `room` cover just that
room, and override the shared ones. A space is empty, and a creature stands on floor.

**Doors.** Each name is used by exactly two doors, in different rooms. A door has floor behind it and
nothing in front, which is the way it faces. For a wide doorway, draw several pairs side by side.
Doors have to join every room to the rest, and a loop of rooms that can't close is refused.

**Tiles.** `tile NAME CHARACTER` is followed by a 3 by 3 pattern. Its middle is `#`, `.` or `+`, and
says whether it's for walls, floors or doors. Of the patterns that match a square, the one with the most
points wins, and the earlier one wins a tie, in the order of the files on the command line. A tile can have
several patterns, all for the same kind and material, and a pattern that no square uses is fine.

| Symbol | The neighbor is | Points |
|-|-|-|
| `s` | of the middle's kind, with its material, or like it with none | 4 |
| `#` `.` `+` `_` | a wall, a floor, a door, empty | 3 |
| `=` | a wall or a door | 2 |
| `-` | a floor or empty | 2 |
| `!` | not a wall | 1 |
| `x` | anything that `s` isn't, including empty | ½ |
| `?` | anything | 0 |

Only `s` and `x` look at materials. A floor or a door sees only its own room's drawing, so a door has
empty space in front of it, and a middle row of `.+_` picks out those that face east.

A floor or a door with no material keeps the plain tile if no pattern matches it. Any other square that
nothing matches is refused, which catches a misspelled material. The message draws a pattern that would do.

The tile's character is for the preview. If you leave it out, a wall shows as `#`, and a floor or a door
as you drew it. A creature always shows as itself, and the map has its floor's tile there.
If two patterns of one tile give different characters, the level is refused, which catches a pattern that
was copied without changing its name. A pattern may still leave it out, and different tiles may share one.

## Materials
Any legend entry may end with a material, which is a name of your choice. A heading that ends with
`for MATERIAL` makes a pattern for just that material. Without `for`, it's just for squares with none.

```
legend
  ground marble
  wall % brick
  floor .
  floor ~ water
  door A gate iron
  creature e eel water

tile pool for water
  |???
  |?.?
  |???

tile shore ≈ for water
  |?x?
  |?.?
  |?s?
```

- A creature's material is that of the floor under it.
- `ground` gives its material to every floor and creature whose own entry names none, whether that entry
  is shared or a room's. A room's `ground` overrides the shared one. Two different grounds in one room,
  or in the shared legend, are refused.
- Rooms may share a wall only if they all give it the same material, or all give it none.
- Paired doors may differ in material.

## Pins
Adding a room to the west or the north moves all the others on the map. To keep a room's coordinates
as they are, pin it with a line `at X Y` among its entries:

```
room gatehouse
  at 40 30
  |#######
  |#.@...A
  |#######
```

The room's `x` and `y` in the map are then 40 and 30. They're the top left corner of the smallest
rectangle around its squares, so blank margins in the drawing don't count. The rooms that aren't pinned
follow by their doors, and no square's tile changes.

- X and Y are whole numbers from 0 to 9999, written with the digits 0 to 9 alone. A room may repeat its
  pin, but two different ones are refused.
- Any room may be pinned, in any file, and so may several. Each still needs doors that join it to the
  rest. If two pins disagree with the doors, the level is refused, and the message says where the doors
  put the later room.
- The map still begins at (0, 0). Any space to the west and the north is empty: tile 0 in the map, and
  leading spaces and blank lines in the preview.
- **Leave space to grow.** If a pin would put any square west or north of (0, 0), the level is refused,
  and the message says which room reaches farthest, and by how much.

## What it writes
(0, 0) is the map's top left corner, x grows to the east and y to the south. The map ends with the last
column and the last row that have a square. With no pin, it begins with the first ones too.
- **world.json** has the `width` and `height`, the names of the `tiles`, and `rows` of positions in
  that list. 0 is empty, 1 is plain floor, 2 is a plain door, and your tiles follow in the order
  they're written. Two more lists are as long as `tiles`, and in its order: `kinds` has "empty",
  "wall", "floor" or "door", so the game knows what's solid, and `materials` has a name or null. It
  also lists the `rooms` (`name`, `x`, `y`, `width`, `height`) and `doors` (`name`, `room`, `x`, `y`,
  `facing`).
- **creatures.json** lists each creature's `name`, `room`, `x` and `y`.
- **preview.txt** has one character for each square, as far as the last one in each row.

The map lists empty squares too, so its size, and the time to save it, grow with its width times its
height. The pin `at 9999 9999` makes a world.json of 200 MB, and an L of 10,001 small rooms makes one of
1.8 GB. The preview's time follows only what's drawn and what's printed, including leading spaces. 10,000
rooms that are close together take under a second, and about 220 bytes of memory for each drawn square.

## When a run fails
It exits with 1 if the level is refused, and says where and why. It exits with 2 for a wrong command
line or a file that can't be read, and with 3 if the output can't be written. A closed pipe, as with
`| head`, ends it quietly with 141.

There are two limits on symbolic links:
- An output file can't be a link. To write into the game's own folder, give that folder to `--out`, or
  make the output folder a link to it.
- A level's file can't be read if it's a link inside the output folder that leads out of it, as with a
  link to a shared tiles.level and `--out .`. Name the real file, or use another output folder.

## What's proved, and what's only tested
`stet prove` checks the proofs, and `stet test --scripts` runs the tests. The proofs begin once each line
has been parsed, and end with the tiles and lists that are ready to be written. For any run that ends
without a panic, they show the following.

- The rooms and the patterns are just those that were written, in their order. Each room has the squares,
  materials, creatures and doors that its drawing and the legends give it. A tile's patterns agree on its
  kind, its material and its character.
- Each door ends up beside its one partner, facing it. The world has every square that was drawn and no
  others, and rooms overlap only at walls of the same material.
- Of the patterns for its kind and material, each square gets the matching one with the most points, or
  the earliest in a tie, so a special case is never hidden by a more general pattern. It keeps a plain
  tile only if nothing matches.
- A pinned room is listed at exactly its two numbers, and no square is off the map.
- Once a level has been read, it's refused only if its doors, overlaps, tiles or pins break the rules
  on this page. A loop is blamed only if its doors can't all be lined up.
- Each square's tile number stands for the kind and the material that were drawn there. Each creature and
  door is listed once, where it was drawn.
- No file is written unless the level has compiled, and none is replaced until the text of all three has
  been made.

That a refused loop's doors lead from room to room and back to the start is checked on every call, and
isn't proved.

The rest is only tested. That includes parsing, the refusals that come up as a level is read, the messages,
the exit codes, speed, and that no level causes a panic. So is what each pattern symbol allows and scores,
and which squares can do without a pattern, since the proofs take those from the program. So are the text
of the three files, and that a save spares the level's own files and copes with a full disk, an
interruption or a second run. The tests also compare the three files, or the reason for a refusal, with a
plain model in src/model, on 32,000 random levels.
