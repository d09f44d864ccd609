import ./helpers { caught_refusal, level_of, preview_of, refusal_of, tile }
import ./level { File, read_level }
import ./rooms { room_of }
import ./syntax { Refusal }

test "a legend is shared by the rooms of every file, but a room's own entries aren't" {
  first = File { name: "a", text: "room one\nfloor ,\n|#," }
  legend = File { name: "b", text: "legend\nwall #\nroom two\n|#" }
  expect read_level([first, legend]).rooms.map(room => room.name) == ["one", "two"]
  expect read_level([first, legend, File { name: "c", text: "room three\n|," }]) fails Refusal {
    message: "`,` isn't in the legend",
    ..,
  }
}

test "a room's own legend comes first" {
  expect room_of("creature g ghost\n|g").creatures[0].name == "ghost"
}

test "a room's own entry covers every use of its character" {
  room = room_of("creature g ghost\ndoor A attic\n|g#g\n|A#A\n| g")
  expect room.creatures.map(creature => creature.name) == ["ghost", "ghost", "ghost"]
  expect room.doors.map(door => door.name) == ["attic", "attic"]
}

test "a character has one meaning in a legend" {
  expect caught_refusal(() => room_of("wall x\nwall x\n|x")) == "accepted"
  expect caught_refusal(() => room_of("wall x\nfloor x\n|x"))
    == "a:3:1: `x` has another meaning at a:2:1"
  expect caught_refusal(() => room_of("wall x brick\nwall x brick\n|x")) == "accepted"
  expect caught_refusal(() => room_of("wall x brick\nwall x {each("", "stone", "Brick")}\n|x"))
    == "a:3:1: `x` has another meaning at a:2:1"
}

// The materials of each room's squares, with a dash for none.
fn materials_of(text: Str) -> List<Text> {
  level_of(text).rooms.map(room => {
    room.squares.map((_, square) => "{square.material?.value else "-"}").join(" ")
  })
}

test "a ground covers the floors and creatures that name no material, wherever they're listed" {
  shared = "legend\nwall #\nfloor .\nfloor ~ water\ndoor A a\ncreature g g\ncreature e e water\n"
  body = "floor ,\n|#.~ge,A\n"
  rooms = "room p\n{body}room q\n{body}ground moss\nroom r\n{body}"
  (bare, sand, moss) =
    ("- - water - water - -", "- sand water sand water sand -", "- moss water moss water moss -")
  expect materials_of("{shared}{rooms}") == [bare, moss, bare]
  expect materials_of("{shared}{rooms}legend\nground sand") == [sand, moss, sand]
}

test "a room's ground overrides the shared one" {
  text = "legend\nwall #\nfloor .\nfloor ~ water\ncreature g goblin\ndoor A d\nground sand\n"
    + tile("wall", "??? ?#? ???")
    + tile("sand : for sand", "??? ?.? ???")
    + tile("moss m for moss", "??? ?.? ???")
    + tile("moss_run M for moss", "??? s.? ???")
    + tile("pool for water", "??? ?.? ???")
    + "room beach\n|#####\n|#.g.A\n|#####\n"
    + "room grove\nground moss\n|#######\n|Ag.~..#\n|#######\n"
  expect preview_of(text) == "############\n#:g:AAgM~mM#\n############\n"
}

test "a room or the shared legend has one ground, which it may repeat" {
  expect materials_of("legend\nground a\nground a\nroom r\nfloor .\nground b\nground b\n|.")
    == ["b"]
  expect refusal_of("room r\nground moss\nground sand")
    == "a:3:1: the ground can't be sand, since it's moss at a:2:1"
  expect refusal_of("legend\nground moss", "legend\nground sand")
    == "b:2:1: the ground can't be sand, since it's moss at a:2:1"
}
