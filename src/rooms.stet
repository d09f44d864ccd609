// Reads a room's drawing with its legend.
import ./grid { Kind, Neighbors, Point, Side }
import ./syntax { Entry, Meaning, Section, Source }

pub type Legend { entries: Map<Char, Entry> }

pub fn Legend.new() -> Legend { Legend { entries: Map() } }

pub fn Legend.add_all(edit self, entries: [Entry]) {
  for entry in entries {
    earlier = @entries.get_or_insert(entry.glyph, entry)
    if earlier.meaning != entry.meaning {
      fail entry.source.refusal("`{entry.glyph}` has another meaning at {earlier.source.text()}")
    }
  }
}

pub data Square { kind: Kind, glyph: Char }
pub data Creature { name: Text, at: Point }
pub data Door { name: Text, at: Point, facing: Side, source: Source }

// Its points are those of the drawing, where (0, 0) is just after the first row's bar.
pub data Room {
  name: Text,
  source: Source,
  squares: Map<Point, Square> = Map(),  // all but the empty ones
  creatures: List<Creature> = [],
  doors: List<Door> = [],
  row_sources: List<Source> = [],
}

pub fn Room.kind_at(self, at: Point) -> Kind { @squares.get(at)?.kind else :empty }

pub fn Room.neighbors(self, at: Point) -> Neighbors {
  var neighbors = [Kind.empty; 8]
  for i, offset in grid.neighbor_offsets { neighbors[i] = @kind_at(at.plus(offset)) }
  neighbors
}

pub fn Room.source_of(self, at: Point) -> Source { @row_sources[at.y].moved_right(at.x) }

// The room's own entries take the place of the shared ones for the same characters.
pub fn read_room(name: Str, section: Section, shared: Legend) -> Room {
  var own = Legend.new()
  own.add_all(section.entries)
  var room = Room { name, source: section.source, row_sources: section.rows.map(row => row.source) }
  var doors = List<(Text, Point)>()
  for y, row in section.rows {
    for x, glyph in row.glyphs {
      if glyph == ' ' { continue }
      at = Point { x, y }
      entry = own.entries.get(glyph)
        else shared.entries.get(glyph)
        else fail room.source_of(at).refusal("{describe(glyph)} isn't in the legend")

      room.squares[at] = Square { kind: kind_of(entry.meaning), glyph }
      match entry.meaning {
        :creature(creature) => room.creatures.push(Creature { name: creature, at })
        :door(door) => doors.push((door, at))
        :wall | :floor => {}
      }
    }
  }

  if room.squares.is_empty() { fail section.source.refusal("room {name} has no drawing") }
  room.doors = doors.map(((door, at)) => room.read_door(door, at))
  room
}

table kind_of(meaning: Meaning) -> Kind {
  :wall                  => :wall
  :floor or :creature(_) => :floor
  :door(_)               => :door
}

// A tab or a no-break space couldn't be seen in a message.
fn describe(glyph: Char) -> Text {
  if syntax.is_glyph(glyph) { "`{glyph}`" } else { "U+{Int(glyph).hex(4).upper_ascii()}" }
}

// A door faces out of its room: it has floor behind it, and nothing in front.
fn Room.opens_to(self, at: Point, side: Side) -> Bool {
  @kind_at(at.plus(side.step)) is :empty and @kind_at(at.minus(side.step)) is :floor
}

fn Room.read_door(self, name: Str, at: Point) -> Door {
  source = @source_of(at)
  match Side.all.filter(side => @opens_to(at, side)) {
    [facing] => Door { name, at, facing, source }
    [] => fail source.refusal(
      "door {name} needs floor on one side and nothing on the opposite side"
    )
    [one, other, ..] => {
      fail source.refusal("door {name} could face {one.name} or {other.name}. Put a wall beside it")
    }
  }
}
