import ./helpers { level_of, refusal_of, with_legend }

fn origins_of(text: Str) -> List<(Int, Int)> {
  arrange(level_of(text).rooms).map(origin => (origin.x, origin.y))
}

// Four rooms in a ring, which closes if `last` is `closing_room`.
fn ring(last: Str) -> Text {
  "room p\n|.A\n|D#\nroom q\n|A.\n|#B\nroom r\n|#B\n|C.\nroom s\n{last}\n"
}

const closing_room = "|D#\n|.C"

test "a lone room stays where it is" { expect origins_of(with_legend("room p\n|.")) == [(0, 0)] }

test "rooms are placed on every side, whichever is written first" {
  expect origins_of(
    with_legend(
      "room hub\n|#A#\n|D.B\n|#C#\nroom n\n|.\n|A\nroom e\n|##\n|B.\nroom s\n|#C\n|#.\nroom w\n|..D"
    )
  ) == [(0, 0), (1, -2), (3, 0), (0, 3), (-3, 1)]
  expect origins_of(with_legend("room far\n|B.\nroom near\n|.A\nroom middle\n|A.B"))
    == [(0, 0), (-5, 0), (-3, 0)]
}

test "a loop that closes is accepted" {
  expect origins_of(with_legend(ring(closing_room))) == [(0, 0), (2, 0), (2, 2), (0, 2)]
  expect origins_of(with_legend("room p\n|.A\n|.B\nroom q\n|A.\n|B.")) == [(0, 0), (2, 0)]
}

test "a loop that can't close is refused, with its doors in order" {
  expect refusal_of(with_legend(ring("|D##\n|.##\n|..C"))) == """
    a:13:4: the loop through doors d, a, b, c can't close
      d joins s (a:11:2) to p (a:3:2)
      a joins p (a:2:3) to q (a:5:2)
      b joins q (a:6:3) to r (a:8:3)
      c joins r (a:9:2) to s (a:13:4)
      With the others lined up, c in s is 1 square too far east and 1 square too far south.
    """
}

test "a door that only leads to the loop isn't named" {
  expect refusal_of(with_legend("room porch\n|.E\nroom p\n|E.A\n|#.B\nroom q\n|A.\n|#.\n|#.\n|B."))
    == """
      a:10:2: the loop through doors a, b can't close
        a joins q (a:7:2) to p (a:4:4)
        b joins p (a:5:4) to q (a:10:2)
        With the others lined up, b in q is 2 squares too far south.
      """
}

test "of two broken loops, the shorter is named" {
  pair = "room t\ndoor X x\ndoor Y y\n|E#\n|.X\n|.Y\nroom u\ndoor X x\ndoor Y y\n|X.\n|#.\n|Y."
  expect refusal_of(with_legend(ring("|D##\n|..C\n|E##") + pair))
    .contains("the loop through doors x, y can't")
}

test "a room that no door leads to is refused" {
  expect refusal_of(with_legend("room p\n|.\nroom q\n|.A\nroom r\n|A."))
    == "a:3:1: no doors lead from room p to room q"
}
