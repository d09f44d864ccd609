import ./helpers { level_of, refusal_of, with_legend }

test "doors are paired by name, whatever their characters" {
  links =
    pair_doors(level_of(with_legend("room p\n|B.A\nroom q\ndoor < a\n|<.\nroom r\n|.B")).rooms)
  expect links.map((name, link) => "{name} {link.from.room} {link.to.room}") == ["a 0 1", "b 0 2"]
}

test "a name needs exactly two doors, in different rooms" {
  expect refusal_of(with_legend("room p\n|.A"))
    == "a:2:3: door a leads nowhere, since no other room has a door of that name"
  expect refusal_of(with_legend("room p\n|A.A"))
    == "a:2:4: door a is already in this room, at a:2:2"
  expect refusal_of(with_legend("room p\n|.A\nroom q\n|A.\nroom r\n|A."))
    == "a:6:2: door a is drawn a third time, after a:2:3 and a:4:2"
}

test "paired doors have to face opposite ways" {
  expect refusal_of(with_legend("room p\n|.A\nroom q\n|.A"))
    == "a:4:3: door a faces east, but has to face west to meet its partner at a:2:3"
  expect refusal_of(with_legend("room p\n|.A\nroom q\n|A\n|."))
    == "a:4:2: door a faces north, but has to face west to meet its partner at a:2:3"
}
