import ./helpers { refusal_of, tile, with_legend }

test "a level needs rooms, each with its own name" {
  expect refusal_of("") == "the level has no rooms"
  expect refusal_of("legend\nwall #\nroom r\n|#\nroom r\n|#")
    == "a:5:1: there's already a room r at a:3:1"
}

// Each comes after a room p and a tile post, whose character is X.
table SectionFault | text: Str                       | says: Str {
  unknown_square   | "room q\n|#z#"                  | "`z` isn't in the legend"
  same_room        | "room p\n|#"                    | "there's already a room p"
  bad_pattern      | "tile t\n|???"                  | "needs a pattern of 3 rows"
  other_kind       | "tile post\n|???\n|?.?\n|???"   | "tile post is for a floor"
  other_character  | "tile post Y\n|?.?\n|?#?\n|?.?" | "tile post is shown as `Y`"
}

test "of two rooms or tiles with faults, the one that's written first is reported" {
  (first, second) = (each(SectionFault.all), each(SectionFault.all))
  start = with_legend("room p\n|#\n" + tile("post X", "??? .#. ???"))
  expect refusal_of("{start}{first.text}").contains(first.says)
  expect refusal_of("{start}{first.text}\n{second.text}") == refusal_of("{start}{first.text}")
}

test "a room's fault and a clash of characters are each reported at their own place" {
  cell = "room cell\n|###\n|#z#\n|###\n"
  posts = tile("post X", "??? .#. ???") + tile("post Y", "?.? ?#? ?.?")
  expect refusal_of(with_legend(cell + posts)) == "a:3:3: `z` isn't in the legend"
  expect refusal_of(with_legend(posts + cell))
    == "a:5:1: tile post is shown as `Y` here, but as `X` at a:1:1"
}

test "a section with several faults is refused for the one that's checked first" {
  post = tile("post X", "??? ?#? ???")
  expect refusal_of(post + tile("post Y", "??? ?.? ??z")).contains("a pattern's symbols are")
  expect refusal_of(post + tile("post Y", "??? ?.? ???")).contains("tile post is for a floor")
  expect refusal_of("room p\nwall #\n|#\nroom p\n|z").contains("there's already a room p")

  (entries, pins, grounds) = ("wall x\nfloor x\n", "at 1 1\nat 2 2\n", "ground a\nground b\n")
  expect refusal_of("room r\n|z\n{entries}{pins}{grounds}").contains("the ground can't be b")
  expect refusal_of("room r\n|z\n{entries}{pins}").contains("can't be pinned")
  expect refusal_of("room r\n|z\n{entries}").contains("has another meaning")
  expect refusal_of("legend\n{grounds}{entries}").contains("has another meaning")
  expect refusal_of("legend\n{grounds}legend\n{entries}").contains("the ground can't be b")
}

test "every file is parsed, and the shared legend is read, before any room is" {
  expect refusal_of("room r\n|z\nlegend\nwall x\nfloor x", "room") == "b:1:1: expected `room NAME`"
  expect refusal_of("room r\n|z\nlegend\nwall x\nfloor x").contains("has another meaning")
}

test "a pin at the top of a file doesn't go to the last room of the file before" {
  expect refusal_of("room r\nwall #\n|#", "at 3 2") == "b:1:1: a pin belongs under `room NAME`"
}
