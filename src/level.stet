// Gathers the rooms and the tile patterns from all of a level's files.
import ./legends { Legend }
import ./patterns { Pattern }
import ./rooms { Room }
import ./syntax { Refusal, Section, Source }
import ./tileset { TileSet, are_tiles_distinct, do_glyphs_agree, is_spelled, read_pattern }

pub data File { name: Text, text: Text }

pub type Level { pub readonly rooms: List<Room>, pub readonly patterns: List<Pattern> }
  claim are_tiles_distinct(@patterns)
  claim do_glyphs_agree(@patterns)

pub fn read_level(files: [File]) -> Level {
  claim if succeeds {
    last gather returned gathered and identical(result, gathered)
  }

  var sections = List<Section>(), files_with_rooms = Set<Text>()
  for file in files {
    parsed = syntax.parse(file.name, file.text)
    if has_rooms(parsed) { add_file_once(edit files_with_rooms, file.name) }
    sections.append(parsed)
  }

  gather(sections, shared_legend(sections))
}

fn has_rooms(sections: [Section]) -> Bool { sections.any(section => section.heading is :room(_)) }

// Otherwise a file that's given twice would be refused for a room that clashes with itself.
fn add_file_once(edit files_with_rooms: Set<Text>, name: Str) {
  if files_with_rooms.has(name) {
    fail Refusal { source: none, message: "{name} has rooms, and is given twice" }
  }

  files_with_rooms.add(name)
}

// A legend covers every room, even one that comes before it.
fn shared_legend(sections: [Section]) -> Legend {
  claim if succeeds { result.is_listed_in(sections) }

  var legend = Legend.new()
  for section in sections {
    if section.heading is not :legend { continue }
    legend.add_entries(section.entries)
    legend.add_grounds(section.grounds)
  }

  legend
}

// Whether the rooms are those of the sections, in the same order.
spec fn has_rooms_of(all: [Room], sections: [Section], legend: Legend) -> Bool {
  written = sections.filter(section => section.heading is :room(_))
  all.size == written.size and every i, room in all {
    written[i].heading == :room(room.name) and room.is_drawn_by(written[i], legend)
  }
}

// Whether the patterns are those of the sections, in the same order, which is what settles a tie.
spec fn has_patterns_of(all: [Pattern], sections: [Section]) -> Bool {
  written = sections.filter(section => section.heading is :tile(_, _, _))
  all.size == written.size and every i, pattern in all {
    written[i].heading == :tile(pattern.tile, pattern.glyph, pattern.material)
      and is_spelled(pattern, written[i].rows)
  }
}

// Rooms and patterns are read in one pass, so that the fault that's written first is reported.
fn gather(sections: [Section], legend: Legend) -> Level {
  proved require legend.is_listed_in(sections)
  claim if succeeds {
    has_rooms_of(result.rooms, sections, legend) and has_patterns_of(result.patterns, sections)
  }

  var all_rooms = List<Room>(), room_names = Map<Text, Source>(), tiles = TileSet.new()
  for done, section in sections {
    invariant has_patterns_of(tiles.patterns, sections[..done])

    match section.heading {
      :legend => {}
      :tile(name, glyph, material) =>
        tiles.add(read_pattern(name, glyph, material, section), section.source)
      :room(name) => {
        add_room_once(edit room_names, name, section.source)
        all_rooms.push(rooms.read_room(name, section, legend))
      }
    }
  }

  if all_rooms.is_empty() {
    fail Refusal { source: none, message: "the level has no rooms" }
  }

  Level { rooms: all_rooms, patterns: tiles.patterns }
}

fn add_room_once(edit room_names: Map<Text, Source>, name: Str, source: Source) {
  if room_names.get(name) is some(earlier) {
    fail source.refusal("there's already a room {name} at {earlier.text()}")
  }

  room_names[name] = source
}
