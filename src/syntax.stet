// Splits a level file into sections. What they mean is left to src/level.stet.
import unicode
import ./grid { Material, Point }

// A place in a file. Lines and columns count from 1.
pub data Source { file: Text, line: Int, column: Int }

pub fn Source.text(self) -> Text { "{@file}:{@line}:{@column}" }

pub fn Source.moved_right(self, columns: Int) -> Source {
  Source { ..self, column: @column + columns }
}

// Why a level can't be compiled, and where to look.
pub data Refusal { source: Source?, message: Text }

pub fn Refusal.text(self) -> Text {
  if @source is some(source) { "{source.text()}: {@message}" } else { @message }
}

pub fn Source.refusal(self, message: Str) -> Refusal { Refusal { source: self, message } }

pub type Heading = legend | room(name: Text) | tile(name: Text, glyph: Char?, material: Material)
pub type Role = wall | floor | door(name: Text) | creature(name: Text)
pub data Meaning { role: Role, material: Material = none }

// A line of a legend.
pub data Entry { source: Source, glyph: Char, meaning: Meaning }

// A line that gives a material to the floors and creatures whose own entries name none.
pub data Ground { source: Source, material: Frozen<Text> }

// A line that says where on the map a room's top left corner goes.
pub data Pin { source: Source, at: Point }

// A line of a drawing. Its source is that of the first character after the bar.
pub data Row { source: Source, glyphs: List<Char> }

pub data Section {
  source: Source,
  heading: Heading,
  entries: List<Entry> = [],
  grounds: List<Ground> = [],
  pins: List<Pin> = [],
  rows: List<Row> = [],
}

type Line = heading(Heading) | entry(Char, Meaning) | ground(Text) | pin(Point) | row(List<Char>)

pub fn parse(file: Str, text: Str) -> List<Section> {
  var sections = List<Section>()
  for index, whole_line in text.trim_prefix("\u{feff}").lines() {
    line = whole_line.trim()
    indent = whole_line.size - whole_line.trim_start().size
    source = Source { file, line: index + 1, column: indent + 1 }
    check_is_one_line(line, source)
    if line.is_empty() or line.starts_with("//") { continue }
    match parse_line(line, source) {
      :heading(heading) => sections.push(Section { source, heading })
      :entry(glyph, meaning) => {
        edit section = sections.last() else fail source.refusal(misplaced_entry)
        section.add_entry(Entry { source, glyph, meaning })
      }
      :ground(name) => {
        edit section = sections.last() else fail source.refusal(misplaced_entry)
        section.add_ground(Ground { source, material: Frozen.of(name) })
      }
      :pin(at) => {
        edit section = sections.last() else fail source.refusal(misplaced_pin)
        section.add_pin(Pin { source, at })
      }
      :row(glyphs) => {
        row = Row { source: source.moved_right(1), glyphs }
        edit section = sections.last() else fail row.source.refusal(misplaced_row)
        section.add_row(row)
      }
    }
  }

  sections
}

// An editor may begin a new line at any of these, so a comment could hide what looks like an entry.
fn check_is_one_line(line: Str, source: Source) {
  for i, c in line.char_list() {
    if c is '\r' | '\u{b}' | '\u{c}' | '\u{85}' | '\u{2028}' | '\u{2029}' {
      fail source.moved_right(i)
        .refusal("a line has to end with LF or CR LF, and not {describe(c)} alone")
    }
  }
}

const misplaced_entry = "a legend entry belongs under `legend` or `room NAME`"
const misplaced_pin = "a pin belongs under `room NAME`"
const misplaced_row = "a drawing belongs under `room NAME` or `tile NAME`"

fn Section.add_entry(edit self, take entry: Entry) {
  if @heading is :tile(_, _, _) { fail entry.source.refusal(misplaced_entry) }
  @entries.push(entry)
}

fn Section.add_ground(edit self, take ground: Ground) {
  if @heading is :tile(_, _, _) { fail ground.source.refusal(misplaced_entry) }
  @grounds.push(ground)
}

fn Section.add_pin(edit self, take pin: Pin) {
  if @heading is not :room(_) { fail pin.source.refusal(misplaced_pin) }
  @pins.push(pin)
}

fn Section.add_row(edit self, take row: Row) {
  if @heading is :legend { fail row.source.refusal(misplaced_row) }

  // Otherwise a forgotten heading would quietly join two drawings.
  if @rows.last() is some(above) and above.source.line != row.source.line - 1 {
    fail row.source.refusal("a second drawing needs its own heading. For an empty row, write `|`")
  }

  @rows.push(row)
}

fn parse_line(line: Str, source: Source) -> Line {
  if line.strip_prefix("|") is some(drawn) { return :row(drawn.char_list()) }
  words = line.words().list()
  match words {
    ["legend"] => :heading(:legend)
    ["room", name] => :heading(:room(parse_name(name, source)))
    ["tile", name] => parse_tile(name, none, none, source)
    ["tile", name, glyph] => parse_tile(name, glyph, none, source)
    ["tile", name, "for", material] => parse_tile(name, none, material, source)
    ["tile", name, glyph, "for", material] => parse_tile(name, glyph, material, source)
    ["wall", glyph] | ["wall", glyph, _] => parse_entry(glyph, :wall, words.get(2), source)
    ["floor", glyph] | ["floor", glyph, _] => parse_entry(glyph, :floor, words.get(2), source)
    ["door", glyph, name] | ["door", glyph, name, _] =>
      parse_entry(glyph, :door(parse_name(name, source)), words.get(3), source)
    ["creature", glyph, name] | ["creature", glyph, name, _] =>
      parse_entry(glyph, :creature(parse_name(name, source)), words.get(3), source)
    ["ground", material] => :ground(parse_name(material, source))
    ["at", x, y] => :pin(Point { x: parse_coordinate(x, source), y: parse_coordinate(y, source) })
    else => fail source.refusal("expected {expected_form(words[0])}")
  }
}

fn parse_tile(name: Str, glyph: Str?, material: Str?, source: Source) -> Line {
  :heading(
    :tile(
      parse_name(name, source),
      glyph.map(word => parse_glyph(word, source)),
      parse_material(material, source),
    )
  )
}

fn parse_entry(glyph: Str, take role: Role, material: Str?, source: Source) -> Line {
  :entry(parse_glyph(glyph, source), Meaning { role, material: parse_material(material, source) })
}

fn parse_material(word: Str?, source: Source) -> Material {
  Frozen.of(parse_name(try word, source))
}

const max_coordinate = 9999

fn parse_coordinate(word: Str, source: Source) -> Int {
  if word.parse_digits(10) is some(number) and number <= max_coordinate { return number }
  fail source.refusal(
    "`{word}` has to be a whole number from 0 to {max_coordinate}, written with digits alone"
  )
}

table expected_form(first_word: Str) -> Str {
  "legend"   => "`legend` on a line by itself"
  "room"     => "`room NAME`"
  "tile"     => "`tile NAME` or `tile NAME CHARACTER`, and then maybe `for MATERIAL`"
  "wall"     => "`wall CHARACTER`, and then maybe a material"
  "floor"    => "`floor CHARACTER`, and then maybe a material"
  "door"     => "`door CHARACTER NAME`, and then maybe a material"
  "creature" => "`creature CHARACTER NAME`, and then maybe a material"
  "ground"   => "`ground MATERIAL`"
  "at"       => "`at X Y`"
  else       => "legend, room, tile, wall, floor, door, creature, ground, at, or a row that begins with `|`"
}

// Unicode counts these as symbols or letters, but draws nothing for them.
const blank_symbols: List<Char> = ['\u{2800}', '\u{13441}', '\u{13442}', '\u{1d159}']

fn is_visible(c: Char) -> Bool {
  unicode.is_printable(c)
    and not (c.is_space() or unicode.is_default_ignorable(c) or blank_symbols.has(c))
}

// A character of another width would make a drawing compile to something other than it looks.
fn is_glyph(c: Char) -> Bool { unicode.char_width(c) == 1 and is_visible(c) }

// A tab or a no-break space couldn't be seen in a message.
pub fn describe(c: Char) -> Text {
  if is_glyph(c) { "`{c}`" } else { "U+{Int(c).hex(4).upper_ascii()}" }
}

fn parse_glyph(word: Str, source: Source) -> Char {
  if word.char_list() is [glyph] and is_glyph(glyph) { return glyph }
  fail source.refusal("`{word}` has to be one visible character that's one column wide")
}

// An invisible character would make two names differ that look the same.
fn parse_name(word: Str, source: Source) -> Text {
  chars = word.char_list()
  for i, c in chars {
    is_spelling = is_joiner_or_selector(c) and i > 0 and chars[i - 1].utf8_size() > 1
    if not (is_visible(c) or is_spelling) {
      fail source.refusal("a name can't have {describe(c)} in it")
    }
  }

  word
}

// Emoji and scripts such as Persian need these to shape the character before them. ASCII doesn't.
fn is_joiner_or_selector(c: Char) -> Bool {
  c is '\u{180b}'..='\u{180f}' | '\u{200c}' | '\u{200d}' | '\u{fe00}'..='\u{fe0f}'
    | '\u{e0100}'..='\u{e01ef}'
}
