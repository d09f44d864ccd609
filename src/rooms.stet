// Reads a room's drawing with its legend.
import ./grid { Area, Kind, Material, Neighbor, Neighbors, Point, Side }
import ./legends { Legend, listed_meaning }
import ./repeats { only_pin }
import ./syntax { Meaning, Pin, Role, Row, Section, Source }

pub data Square { kind: Kind, material: Material, glyph: Char, has_creature: Bool = false }
pub data Creature { name: Text, at: Point }
pub data Door { name: Text, at: Point, facing: Side, source: Source }

// All but the empty squares of a drawing, where (0, 0) is just after the first row's bar.
pub type Squares = Map<Point, Square>

pub type Room {
  pub readonly name: Text,
  pub readonly source: Source,
  pub readonly squares: Squares,
  pub readonly area: Area,
  pub readonly pin: Pin?,
  pub readonly creatures: List<Creature>,
  pub readonly doors: List<Door>,
  row_sources: List<Source>,
}
  // The area is the smallest rectangle around the squares, so it leaves out blank margins.
  claim every at, _ in @squares { @area.has(at) }
  claim @area.is_touched_by(@squares.keys())
  // Each door square is listed once, with the way that it faces, and no other square is.
  claim every door in @doors { kind_in(@squares, door.at.x, door.at.y) is :door }
  claim every door in @doors { faces(@squares, door.at, door.facing) }
  claim every at, square in @squares {
    if square.kind is :door {
      any door in @doors { door.at == at }
    }
  }
  claim every j in 0..@doors.size {
    every i in 0..j { is_before(@doors[i].at, @doors[j].at) }
  }
  // Each creature has a floor square to itself.
  claim every creature in @creatures { kind_in(@squares, creature.at.x, creature.at.y) is :floor }
  claim every j in 0..@creatures.size {
    every i in 0..j { is_before(@creatures[i].at, @creatures[j].at) }
  }

pub spec fn kind_in(squares: Squares, x: Int, y: Int) -> Kind {
  grid.get_at(squares, x, y)?.kind else :empty
}

// A door faces out of its room: it has floor behind it, and nothing in front.
spec fn faces(squares: Squares, at: Point, side: Side) -> Bool {
  kind_in(squares, at.x + side.step.x, at.y + side.step.y) is :empty
    and kind_in(squares, at.x - side.step.x, at.y - side.step.y) is :floor
}

// In reading order.
spec fn is_before(a: Point, b: Point) -> Bool { a.y < b.y or (a.y == b.y and a.x < b.x) }

fn kind_at(squares: Squares, at: Point) -> Kind { squares.get(at)?.kind else :empty }

// How the square at (x, y) looks from `middle`.
pub spec fn neighbor_in(squares: Squares, middle: Square, x: Int, y: Int) -> Neighbor {
  square = grid.get_at(squares, x, y) else return :other(:empty)
  is_same = square.kind == middle.kind and square.material == middle.material
  if is_same { :same } else { :other(square.kind) }
}

// The neighbors of `middle`, which is the square at `at`.
pub fn Room.neighbors(self, at: Point, middle: Square) -> Neighbors {
  claim every i, offset in grid.neighbor_offsets {
    result[i] == neighbor_in(@squares, middle, at.x + offset.x, at.y + offset.y)
  }

  var neighbors = [Neighbor.other(:empty); 8]
  for i, offset in grid.neighbor_offsets {
    square = @squares.get(at.plus(offset)) else continue
    is_same = square.kind == middle.kind and square.material == middle.material
    neighbors[i] = if is_same { :same } else { :other(square.kind) }
  }

  neighbors
}

pub fn Room.source_of(self, at: Point) -> Source { @row_sources[at.y].moved_right(at.x) }

spec fn glyph_at(rows: [Row], at: Point) -> Char {
  if 0 <= at.y < rows.size and 0 <= at.x < rows[at.y].glyphs.size {
    rows[at.y].glyphs[at.x]
  } else {
    ' '
  }
}

// The room's own entries take the place of the shared ones for the same characters.
spec fn meaning_at(section: Section, shared: Legend, at: Point) -> Meaning? {
  glyph = glyph_at(section.rows, at)
  if glyph == ' ' {
    none
  } else {
    listed_meaning(section.entries, glyph) else shared.meaning(glyph)
  }
}

// So does its own ground.
spec fn ground_in(section: Section, shared: Legend) -> Material {
  section.grounds.first()?.material else shared.ground?.material
}

// Whether a room has the squares, creatures, doors and pin that its section gives it, and no
// others.
pub spec fn Room.is_drawn_by(self, section: Section, shared: Legend) -> Bool {
  opaque
  ground = ground_in(section, shared)
  (every at: Point {
    glyph = glyph_at(section.rows, at)
    if meaning_at(section, shared, at) is some(Meaning { role, material }) {
      match role {
        :wall => @squares.get(at) == Square { kind: :wall, material, glyph }
        :floor => @squares.get(at) == Square { kind: :floor, material: material else ground, glyph }
        :door(_) => @squares.get(at) == Square { kind: :door, material, glyph }
        :creature(name) => @squares.get(at)
            == Square { kind: :floor, material: material else ground, glyph, has_creature: true }
          and @creatures.has(Creature { name, at })
      }
    } else {
      glyph == ' ' and not @squares.has(at)
    }
  })
    and (every creature in @creatures {
      meaning_at(section, shared, creature.at)?.role == :creature(creature.name)
    })
    and (every door in @doors {
      meaning_at(section, shared, door.at)?.role == :door(door.name)
    })
    and @pin == section.pins.first()
    and (every pin in section.pins { @pin?.at == pin.at })
}

pub fn read_room(name: Str, section: Section, shared: Legend) -> Room {
  claim if succeeds { result.name == name and result.is_drawn_by(section, shared) }

  // This order settles which of several faults is reported.
  var own = Legend.new()
  own.add_grounds(section.grounds)
  pin = only_pin(section.pins)
  own.add_entries(section.entries)
  Drawing { squares, creatures, doorways } = take read_drawing(section, own, shared)
  if squares.is_empty() { fail section.source.refusal("room {name} has no drawing") }
  area = Area.around(squares.keys())
  row_sources = section.rows.map(row => row.source)
  doors = doorways.map(doorway => read_door(squares, doorway))
  Room { name, source: section.source, squares, area, pin, creatures, doors, row_sources }
}

// A door, before we know which way it faces.
data Doorway { name: Text, at: Point, source: Source }

data Drawing {
  squares: Squares = Map(),
  creatures: List<Creature> = [],
  doorways: List<Doorway> = [],
}

spec fn Drawing.is_consistent(self) -> Bool {
  (every doorway in @doorways { @squares.get(doorway.at)?.kind == :door })
    and (every at, square in @squares {
      if square.kind is :door {
        any doorway in @doorways { doorway.at == at }
      }
    })
    and (every j in 0..@doorways.size {
      every i in 0..j { is_before(@doorways[i].at, @doorways[j].at) }
    })
    and (every creature in @creatures { @squares.get(creature.at)?.kind == :floor })
    and (every j in 0..@creatures.size {
      every i in 0..j { is_before(@creatures[i].at, @creatures[j].at) }
    })
}

// Whether the drawing has just what the section draws before the square at `end`.
spec fn Drawing.follows(self, section: Section, shared: Legend, end: Point) -> Bool {
  (every at: Point {
    glyph = glyph_at(section.rows, at)
    if glyph == ' ' or not is_before(at, end) {
      not @squares.has(at)
    } else {
      meaning_at(section, shared, at) is some(meaning)
        and @squares.get(at) == square_of(meaning, glyph, ground_in(section, shared))
        and if meaning.role is :creature(name) { @creatures.has(Creature { name, at }) }
    }
  })
    and (every creature in @creatures {
      meaning_at(section, shared, creature.at)?.role == :creature(creature.name)
    })
    and (every doorway in @doorways {
      meaning_at(section, shared, doorway.at)?.role == :door(doorway.name)
    })
}

fn read_drawing(section: Section, own: Legend, shared: Legend) -> Drawing {
  proved require own.is_given_by(section)
  claim if succeeds { result.is_consistent() }
  claim if succeeds {
    result.follows(section, shared, Point { x: 0, y: section.rows.size })
  }

  ground = own.ground_over(shared)
  var drawing = Drawing {}
  for y, row in section.rows {
    invariant drawing.is_consistent()
    invariant every at, _ in drawing.squares { at.y < y }
    invariant drawing.follows(section, shared, Point { x: 0, y })

    for x, glyph in row.glyphs {
      invariant drawing.is_consistent()
      invariant every at, _ in drawing.squares { is_before(at, Point { x, y }) }
      invariant drawing.follows(section, shared, Point { x, y })

      if glyph == ' ' { continue }
      at = Point { x, y }
      entry = own.entry_over(shared, glyph)
        else fail row.source.moved_right(x).refusal("{syntax.describe(glyph)} isn't in the legend")

      drawing.squares[at] = square_of(entry.meaning, glyph, ground)
      match entry.meaning.role {
        :creature(name) => drawing.creatures.push(Creature { name, at })
        :door(name) =>
          drawing.doorways.push(Doorway { name, at, source: row.source.moved_right(x) })
        :wall | :floor => {}
      }
    }
  }

  drawing
}

fn square_of(meaning: Meaning, glyph: Char, ground: Material) -> Square {
  kind = kind_of(meaning.role)
  material = if kind is :floor { meaning.material else ground } else { meaning.material }
  Square { kind, material, glyph, has_creature: meaning.role is :creature(_) }
}

table kind_of(role: Role) -> Kind {
  :wall                  => :wall
  :floor or :creature(_) => :floor
  :door(_)               => :door
}

fn opens_to(squares: Squares, at: Point, side: Side) -> Bool {
  kind_at(squares, at.plus(side.step)) is :empty and kind_at(squares, at.minus(side.step)) is :floor
}

fn read_door(squares: Squares, doorway: Doorway) -> Door {
  // A door is accepted just if there's one way for it to face.
  claim succeeds == (Side.all.count(side => faces(squares, doorway.at, side)) == 1)
  claim if succeeds {
    result.name == doorway.name
      and result.at == doorway.at
      and faces(squares, result.at, result.facing)
  }

  Doorway { name, at, source } = doorway
  match Side.all.filter(side => opens_to(squares, at, side)) {
    [facing] => Door { name, at, facing, source }
    [] => fail source.refusal(
      "door {name} needs floor on one side and nothing on the opposite side"
    )
    [one, other, ..] => {
      fail source.refusal("door {name} could face {one.name} or {other.name}. Put a wall beside it")
    }
  }
}
