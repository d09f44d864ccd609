// Gathers the rooms and the tile patterns from all of a level's files.
import ./grid { Kind, Material }
import ./patterns { Condition, Pattern }
import ./rooms { Legend, Room }
import ./syntax { Refusal, Row, Section, Source }

pub data File { name: Text, text: Text }

pub type Level { pub readonly rooms: List<Room>, pub readonly patterns: List<Pattern> }
  claim are_tiles_distinct(@patterns)
  claim do_glyphs_agree(@patterns)

// The kinds of square that have a tile without any pattern. It's named after the kind.
pub const plain_kinds: List<Kind> = [:empty, :floor, :door]

pub fn is_reserved(tile: Str) -> Bool { plain_kinds.any(kind => kind.name == tile) }

// Whether each tile's name stands for just one kind and material.
pub spec fn are_tiles_distinct(all: [Pattern]) -> Bool {
  every one in all {
    not is_reserved(one.tile) and every other in all {
      if one.tile == other.tile { one.kind == other.kind and one.material == other.material }
    }
  }
}

// Whether no tile is given two different characters for the preview.
spec fn do_glyphs_agree(all: [Pattern]) -> Bool {
  every one in all {
    every other in all {
      if one.tile == other.tile and one.glyph is some(a) and other.glyph is some(b) { a == b }
    }
  }
}

pub fn read_level(files: [File]) -> Level {
  claim if succeeds {
    last gather returned gathered and identical(result, gathered)
  }

  var sections = List<Section>(), files_with_rooms = Set<Text>()
  for file in files {
    parsed = syntax.parse(file.name, file.text)
    if parsed.any(section => section.heading is :room(_)) {
      if files_with_rooms.has(file.name) {
        fail Refusal { source: none, message: "{file.name} has rooms, and is given twice" }
      }

      files_with_rooms.add(file.name)
    }

    sections.append(parsed)
  }

  gather(sections, shared_legend(sections))
}

// A legend covers every room, even one that comes before it.
fn shared_legend(sections: [Section]) -> Legend {
  claim if succeeds { result.is_listed_in(sections) }

  var legend = Legend.new()
  for section in sections {
    if section.heading is :legend { legend.add_section(section) }
  }

  legend
}

// Whether the rooms are those of the sections, in the same order.
spec fn has_rooms_of(all: [Room], sections: [Section], legend: Legend) -> Bool {
  written = sections.filter(section => section.heading is :room(_))
  all.size == written.size and every i, room in all {
    written[i].heading == :room(room.name) and room.is_drawn_by(written[i], legend)
  }
}

// Whether the patterns are those of the sections, in the same order, which is what settles a tie.
spec fn has_patterns_of(all: [Pattern], sections: [Section]) -> Bool {
  written = sections.filter(section => section.heading is :tile(_, _, _))
  all.size == written.size and every i, pattern in all {
    written[i].heading == :tile(pattern.tile, pattern.glyph, pattern.material)
      and is_spelled(pattern, written[i].rows)
  }
}

// Whether its kind is drawn in the middle, and each condition where its neighbor would be.
spec fn is_spelled(pattern: Pattern, rows: [Row]) -> Bool {
  opaque
  rows.size == 3
    and pattern.kind is not :empty
    and rows[1].glyphs.get(1) == patterns.exactly(pattern.kind).symbol
    and every i, offset in grid.neighbor_offsets {
      rows[1 + offset.y].glyphs.get(1 + offset.x) == pattern.conditions[i].symbol
    }
}

fn gather(sections: [Section], legend: Legend) -> Level {
  proved require legend.is_listed_in(sections)
  claim if succeeds {
    has_rooms_of(result.rooms, sections, legend) and has_patterns_of(result.patterns, sections)
  }

  var all_rooms = List<Room>(), room_sources = Map<Text, Source>()
  var all_patterns = List<Pattern>(), first_patterns = Map<Text, (Pattern, Source)>()
  var first_glyphs = Map<Text, (Char, Source)>()
  for done, section in sections {
    invariant has_patterns_of(all_patterns, sections[..done])
    invariant every pattern in all_patterns {
      not is_reserved(pattern.tile)
        and first_patterns.get(pattern.tile) is some((first, _))
        and first.kind == pattern.kind
        and first.material == pattern.material
    }

    invariant every pattern in all_patterns {
      pattern.glyph is none or first_glyphs.get(pattern.tile)?.0 == pattern.glyph
    }

    match section.heading {
      :legend => {}
      :tile(name, glyph, material) => {
        pattern = read_pattern(name, glyph, material, section)
        (first, earlier) = first_patterns.get_or_insert(name, (pattern, section.source))
        if pattern.kind != first.kind or pattern.material != first.material {
          here = grid.describe(pattern.kind, pattern.material)
          there = grid.describe(first.kind, first.material)
          fail section.source.refusal(
            "tile {name} is for a {here} here, but for a {there} at {earlier.text()}"
          )
        }

        if glyph is some(own) {
          (shown, shown_at) = first_glyphs.get_or_insert(name, (own, section.source))
          if own != shown {
            fail section.source.refusal(
              "tile {name} is shown as `{own}` here, but as `{shown}` at {shown_at.text()}"
            )
          }
        }

        all_patterns.push(pattern)
      }
      :room(name) => {
        if room_sources.get(name) is some(earlier) {
          fail section.source.refusal("there's already a room {name} at {earlier.text()}")
        }

        room_sources[name] = section.source
        all_rooms.push(rooms.read_room(name, section, legend))
      }
    }
  }

  if all_rooms.is_empty() {
    fail Refusal { source: none, message: "the level has no rooms" }
  }

  Level { rooms: all_rooms, patterns: all_patterns }
}

fn read_pattern(tile: Str, glyph: Char?, material: Material, section: Section) -> Pattern {
  claim if succeeds {
    result.tile == tile
      and result.glyph == glyph
      and result.material == material
      and is_spelled(result, section.rows)
  }

  claim if succeeds { not is_reserved(tile) }

  rows = section.rows
  if is_reserved(tile) {
    fail section.source.refusal("a tile can't be called {tile}, since that name is taken")
  }

  if rows.size != 3 or rows.any(row => row.glyphs.size != 3) {
    fail section.source.refusal("tile {tile} needs a pattern of 3 rows of 3 symbols")
  }

  kind: Kind = match rows[1].glyphs[1] {
    '#' => :wall
    '.' => :floor
    '+' => :door
    else => fail rows[1].source.moved_right(1)
      .refusal("the middle of a pattern has to be `#`, `.` or `+`, the square itself")
  }

  var conditions = [Condition.anything; 8]
  for i, offset in grid.neighbor_offsets {
    row = rows[offset.y + 1]
    x = offset.x + 1
    conditions[i] = Condition.all.first_where(condition => condition.symbol == row.glyphs[x]) else {
      symbols = Condition.all.map(condition => "{condition.symbol}").join(" ")
      fail row.source.moved_right(x).refusal("a pattern's symbols are {symbols}")
    }
  }

  Pattern { tile, glyph, kind, material, conditions }
}
