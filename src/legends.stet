// What a level's characters and its ground are. The shared legend is a Legend, and so is each
// room's own, which is looked at first.
import ./grid { Material }
import ./repeats { only_ground }
import ./syntax { Entry, Ground, Meaning, Section }

pub type Legend { entries: Map<Char, Entry>, pub readonly ground: Ground? }

pub fn Legend.new() -> Legend { Legend { entries: Map(), ground: none } }

pub spec fn Legend.meaning(self, glyph: Char) -> Meaning? { @entries.get(glyph)?.meaning }

// Whether it has all the entries and grounds of the `legend` sections, and no others.
pub spec fn Legend.is_listed_in(self, sections: [Section]) -> Bool {
  (every section in sections {
    if section.heading is :legend {
      (every entry in section.entries { @meaning(entry.glyph) == entry.meaning })
        and every ground in section.grounds { @ground?.material == ground.material }
    }
  })
    and (@ground is none or any section in sections {
      section.heading is :legend and not section.grounds.is_empty()
    })
    and every glyph: Char {
      @meaning(glyph) is none or any section in sections {
        section.heading is :legend and listed_meaning(section.entries, glyph) is not none
      }
    }
}

// Whether it has just the entries and the ground of a room's section.
pub spec fn Legend.is_given_by(self, section: Section) -> Bool {
  @ground == section.grounds.first()
    and every glyph: Char { @meaning(glyph) == listed_meaning(section.entries, glyph) }
}

// What the first of the entries for this character says.
pub spec fn listed_meaning(entries: [Entry], glyph: Char) -> Meaning? {
  entries[try entries.find_where(entry => entry.glyph == glyph)].meaning
}

pub fn Legend.add_entries(edit self, entries: [Entry]) {
  claim if succeeds {
    every glyph: Char {
      @meaning(glyph) == ((old self).meaning(glyph) else listed_meaning(entries, glyph))
    }
  }

  // No entry is overruled by another.
  claim if succeeds {
    every entry in entries { @meaning(entry.glyph) == entry.meaning }
  }

  for entry in entries {
    earlier = @entries.get_or_insert(entry.glyph, entry)
    if earlier.meaning != entry.meaning {
      fail entry.source.refusal("`{entry.glyph}` has another meaning at {earlier.source.text()}")
    }
  }
}

pub fn Legend.add_grounds(edit self, grounds: [Ground]) { @ground = only_ground(@ground, grounds) }

// A room's own entry for a character, or else the shared one. It's inline since it runs for every
// square.
pub inline fn Legend.entry_over(self, shared: Legend, glyph: Char) -> read Entry? {
  @entries.get(glyph) else shared.entries.get(glyph)
}

// A room's own ground, or else the shared one.
pub fn Legend.ground_over(self, shared: Legend) -> Material {
  @ground?.material else shared.ground?.material
}
