// The cases that came with the request for materials, from a level's text to what's written.
import ./helpers { preview_of, refusal_of, tile, world_of, written }
import ./output

test "a pool has a shore, and brick has its own tile" {
  text = "legend\nwall #\nwall % brick\nfloor .\nfloor ~ water\ncreature e eel water\n"
    + tile("wall", "??? ?#? ???")
    + tile("brick B for brick", "??? ?#? ???")
    + tile("pool for water", "??? ?.? ???")
    + tile("shore ^ for water", "?x? ?.? ???")
    + "room bath\n|###%%%\n|#....%\n|#.~~~%\n|#.~e~%\n|#.~~.%\n|######\n"
  expect preview_of(text) == "###BBB\n#....B\n#.^^^B\n#.~e~B\n#.~~.B\n######\n"
  map = written(world_of(text), output.write_map)
  expect map.contains(`"kinds": ["empty","floor","door","wall","wall","floor","floor"]`)
  expect map.contains(`"materials": [null,null,null,null,"brick","water","water"]`)
  expect map.contains("[3,1,5,5,5,4]")
}

test "doors get tiles by the way that they face and their material" {
  text = "legend\nwall #\nfloor .\ndoor A one\ndoor B two\n"
    + tile("wall", "??? ?#? ???")
    + tile("east >", "??? .+_ ???")
    + tile("south v", "?.? ?+? ?_?")
    + tile("iron_west < for iron", "??? _+. ???")
    + "room hall\n|###\n|#.A\n|#B#\n"
    + "room vault\ndoor A one iron\n|###\n|A.#\n|###\n"
    + "room cellar\n|#B#\n|#.#\n|###\n"
  expect preview_of(text) == "######\n#.><.#\n#v####\n#B#\n#.#\n###\n"
}

test "a room's ground overrides the shared one" {
  text = "legend\nwall #\nfloor .\nfloor ~ water\ncreature g goblin\ndoor A d\nground sand\n"
    + tile("wall", "??? ?#? ???")
    + tile("sand : for sand", "??? ?.? ???")
    + tile("moss m for moss", "??? ?.? ???")
    + tile("moss_run M for moss", "??? s.? ???")
    + tile("pool for water", "??? ?.? ???")
    + "room beach\n|#####\n|#.g.A\n|#####\n"
    + "room grove\nground moss\n|#######\n|Ag.~..#\n|#######\n"
  expect preview_of(text) == "############\n#:g:AAgM~mM#\n############\n"
}

test "s outscores the old symbols, and x only beats ?" {
  text = "legend\nwall #\nwall % brick\nfloor .\n"
    + tile("wall", "??? ?#? ???")
    + tile("any 0 for brick", "??? ?#? ???")
    + tile("other 1 for brick", "??? x#? ???")
    + tile("open 2 for brick", "??? !#? ???")
    + tile("walled 3 for brick", "?#? ?#? ???")
    + tile("same 4 for brick", "?s? ?#? ???")
    + "room yard\n|%%#%\n|%.%%\n|####\n"
  expect preview_of(text) == "20#1\n4.34\n####\n"
}

test "a shared wall sees the same material in both rooms" {
  text = "legend\nfloor .\ndoor A d\n"
    + tile("brick b for brick", "??? ?#? ???")
    + tile("brick_run - for brick", "??? s#s ???")
    + tile("stone for stone", "??? ?#? ???")
    + "room west\nwall # brick\n|####\n|#.A\n|####\n"
    + "room east\nwall # brick\n|###\n|A.#\n|###\n"
  expect preview_of(text) == "b----b\nb.AA.b\nb----b\n"
}

test "rooms can't share a wall of two materials" {
  text = "legend\nfloor .\ndoor A d\n"
    + tile("brick b for brick", "??? ?#? ???")
    + tile("brick_run - for brick", "??? s#s ???")
    + tile("stone for stone", "??? ?#? ???")
    + "room west\nwall # brick\n|####\n|#.A\n|####\n"
    + "room east\nwall # stone\n|###\n|A.#\n|###\n"
  expect refusal_of(text)
    == "a:23:2: this wall of stone in room east lands on a wall of brick in room west, at a:18:5"
}

test "a misspelled material is refused" {
  text = "legend\nwall #\nfloor .\nfloor ~ watr\n"
    + tile("wall", "??? ?#? ???")
    + tile("tiles", "??? ?.? ???")
    + tile("pool for water", "??? ?.? ???")
    + "room bath\n|####\n|#.~#\n|####\n"
  expect refusal_of(text)
    == "a:19:4: no pattern matches this floor of watr. One that would, under `tile NAME for watr`, is:\n  |###\n  |..#\n  |###"
}

test "a tile can't be for two materials" {
  text = "legend\nwall #\nfloor .\n"
    + tile("wall", "??? ?#? ???")
    + tile("ripple for water", "??? ?.? ???")
    + tile("ripple for lava", "?x? ?.? ???")
    + "room cell\n|###\n|#.#\n|###\n"
  expect refusal_of(text)
    == "a:12:1: tile ripple is for a floor of lava here, but for a floor of water at a:8:1"
}
