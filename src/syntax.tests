import ./helpers { refusal_of }

fn at(line: Int, column: Int) -> Source { Source { file: "a", line, column } }

test "sections hold their entries and rows" {
  text = """
    // The shared legend.
    legend
      wall #

    room hall
      door A cellar
      | #A
      |
    tile corner ┌
    """
  expect parse("a", text) == [
    Section {
      source: at(2, 1),
      heading: :legend,
      entries: [Entry { source: at(3, 3), glyph: '#', meaning: Meaning { role: :wall } }],
    },
    Section {
      source: at(5, 1),
      heading: :room("hall"),
      entries: [Entry { source: at(6, 3), glyph: 'A', meaning: Meaning { role: :door("cellar") } }],
      rows: [
        Row { source: at(7, 4), glyphs: [' ', '#', 'A'] },
        Row { source: at(8, 4), glyphs: [] },
      ],
    },
    Section { source: at(9, 1), heading: :tile("corner", '┌', none) },
  ]
}

test "any entry may end with a material" {
  entries = parse("a", "legend\nwall % m\nfloor ~ m\ndoor A gate m\ncreature e eel m")[0].entries
  roles: List<Role> = [:wall, :floor, :door("gate"), :creature("eel")]
  expect entries.map(entry => entry.meaning)
    == roles.map(role => Meaning { role, material: Frozen.of("m") })
}

test "a tile's heading may end with a material, and a tile may still be called for" {
  expect parse("a", "tile pool for water")[0].heading == :tile("pool", none, Frozen.of("water"))
  expect parse("a", "tile pool ≈ for water")[0].heading == :tile("pool", '≈', Frozen.of("water"))
  expect parse("a", "tile for f")[0].heading == :tile("for", 'f', none)
}

test "a material follows the rules for names" {
  line =
    each("wall #", "floor .", "door A a", "creature g g", "tile t for", "tile t % for", "ground")
  expect refusal_of("legend\n{line} moss\u{a0}") == "a:2:1: a name can't have U+00A0 in it"
}

test "a byte-order mark, CR LF and spaces at the end of a line change nothing" {
  expect parse("a", "\u{feff}room r \r\n|#.  \r\n") == parse("a", "room r\n|#.\n")
}

test "a bar or a slash can be drawn" {
  sections = parse("a", "room r\nwall |\nfloor /\n||//|")
  expect sections[0].entries.map(entry => entry.glyph) == ['|', '/']
  expect sections[0].rows[0].glyphs == ['|', '/', '/', '|']
}

test "a line that can't be read says what was expected" {
  expect refusal_of("room great hall") == "a:1:1: expected `room NAME`"
  expect refusal_of("legend\n  door A")
    == "a:2:3: expected `door CHARACTER NAME`, and then maybe a material"
  expect refusal_of("legend\nwall # red brick")
    == "a:2:1: expected `wall CHARACTER`, and then maybe a material"
  expect refusal_of(each("tile t ~ water", "tile t of water", "tile t for deep water"))
    == "a:1:1: expected `tile NAME` or `tile NAME CHARACTER`, and then maybe `for MATERIAL`"
  expect refusal_of(each("ground", "ground . moss")) == "a:1:1: expected `ground MATERIAL`"
  expect refusal_of("room r\n###").starts_with("a:2:1: expected legend, room, tile,")
}

test "a line in the wrong section is refused" {
  entry = each("wall #", "ground moss")
  expect refusal_of(entry) == "a:1:1: {misplaced_entry}"
  expect refusal_of("tile t\n{entry}") == "a:2:1: {misplaced_entry}"
  expect refusal_of("|#") == "a:1:2: {misplaced_row}"
  expect refusal_of("legend\n|#") == "a:2:2: {misplaced_row}"
  expect refusal_of("room r\n|#\n\n|#").starts_with("a:4:2: a second drawing needs its own heading")
}

test "a pin is two numbers from 0 to 9999" {
  (line, x, y) = each(
    ("at 40 30", 40, 30),
    ("at 0 9999", 0, 9999),
    ("at\t9999   0", 9999, 0),
    ("at 010 000000000000000000000000009", 10, 9),
  )
  expect parse("a", "room r\n  {line}")[0].pins == [Pin { source: at(2, 3), at: Point { x, y } }]
}

test "any other number in a pin is refused" {
  word = each(
    "10000",
    "18446744073709551617",
    "-1",
    "-0",
    "+3",
    "3.0",
    "1e3",
    "0x1",
    "1_0",
    "3,",
    "٣",
    "３",
  )
  expect refusal_of("room r\n{each("at {word} 2", "at 2 {word}")}")
    == "a:2:1: `{word}` has to be a whole number from 0 to 9999, written with digits alone"
}

test "a pin has just two numbers, and belongs under a room" {
  expect refusal_of("room r\n{each("at", "at 3", "at 3,2", "at 3 2 1")}")
    == "a:2:1: expected `at X Y`"
  expect refusal_of("{each("", "legend", "tile t")}\nat 3 2") == "a:2:1: {misplaced_pin}"
}

test "a character has to fill one column" {
  word = each("##", "🐉", "\u{301}", "\u{1b}", "\u{a0}")
  expect refusal_of("legend\nwall {word}")
    == "a:2:1: `{word}` has to be one visible character that's one column wide"
}

test "a character that looks like a space can't be given a meaning" {
  word = each("\u{ffa0}", "\u{2800}")
  expect refusal_of("legend\nwall {word}").starts_with("a:2:1: ")
}

// What Unicode lists as spaces, controls or invisible, and the symbols that it draws as blanks.
fn invisible_chars() -> List<Char> {
  var chars: List<Char> = ['\u{2800}', '\u{13441}', '\u{13442}', '\u{1d159}']
  for property in ["White_Space", "Cc", "Default_Ignorable_Code_Point"] {
    ranges = unicode.property_ranges(property) else panic("no such property")
    for range in ranges.chunks(2) {
      for code in range[0]..=range[1] {
        chars.push(Char.of(u32(code)) else panic("it's a character"))
      }
    }
  }

  chars
}

test "no invisible character is accepted where a line needs a character" {
  line = each("wall ?", "floor ?", "door ? a", "creature ? a", "tile t ?")
  for c in invisible_chars() {
    expect_refused_or_read_as(
      "legend\n{line.replace("?", "{c}")}",
      "legend\n{line.replace("?", " ")}",
    )
  }
}

fn expect_refused_or_read_as(text: Str, how_it_looks: Str) {
  sections = parse("a", text) catch _ { return }
  expect parse("a", how_it_looks) succeeds
  expect sections == parse("a", how_it_looks)
}

test "a no-break space doesn't become part of a name" {
  expect refusal_of("tile moss\u{a0}%") == "a:1:1: a name can't have U+00A0 in it"
  expect refusal_of("legend\ncreature g goblin\u{a0}") == "a:2:1: a name can't have U+00A0 in it"
}

test "no invisible character hides in a name" {
  line = each("room ?", "tile ?", "tile ? %", "door A ?", "creature g ?")
  for c in invisible_chars() {
    for name in ["{c}ab", "a{c}b", "ab{c}"] {
      text = "legend\n{line.replace("?", name)}"
      expect_refused_or_read_as(text, "legend\n{line.replace("?", name.replace("{c}", " "))}")
    }
  }
}

test "a name can be in any script, with the joiners that its spelling needs" {
  name = each(
    "cafe\u{301}",
    "地下室",
    "کتاب\u{200c}خانه",
    "\u{2694}\u{fe0f}",
    "🧙\u{200d}\u{2642}\u{fe0f}",
  )
  expect parse("a", "room {name}")[0].heading == :room(name)
}

test "a comment doesn't swallow the lines after a lone CR" {
  expect refusal_of("// Moss.\rtile moss %\r|???\r|?#.\r|???\r")
    == "a:1:9: a line has to end with LF or CR LF, and not U+000D alone"
}

test "no line is lost, whichever of Unicode's line breaks ends the one above" {
  ending = each("\r\n", "\r", "\u{b}", "\u{c}", "\u{85}", "\u{2028}", "\u{2029}")
  text = "// one\nlegend\n// two\nwall #\nroom r\n// three\ndoor A a\n|.A\n|##\ntile t\n|?\n"
  for at, byte in text.bytes {
    if byte == '\n' {
      expect_refused_or_read_as("{text[..at]}{ending}{text[at + 1..]}", text)
    }
  }
}
