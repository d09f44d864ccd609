// Reads a level's patterns, and sees that those of one tile agree with each other.
import ./grid { Kind, Material }
import ./patterns { Condition, Pattern }
import ./syntax { Row, Section, Source }

// The kinds of square that have a tile without any pattern. It's named after the kind.
pub const plain_kinds: List<Kind> = [:empty, :floor, :door]

pub fn is_reserved(tile: Str) -> Bool { plain_kinds.any(kind => kind.name == tile) }

// Whether each tile's name stands for just one kind and material.
pub spec fn are_tiles_distinct(all: [Pattern]) -> Bool {
  every one in all {
    not is_reserved(one.tile) and every other in all {
      if one.tile == other.tile { one.kind == other.kind and one.material == other.material }
    }
  }
}

// Whether no tile is given two different characters for the preview.
pub spec fn do_glyphs_agree(all: [Pattern]) -> Bool {
  every one in all {
    every other in all {
      if one.tile == other.tile and one.glyph is some(a) and other.glyph is some(b) { a == b }
    }
  }
}

pub type TileSet { pub readonly patterns: List<Pattern>, tiles: Map<Text, Tile> }
  claim every pattern in @patterns {
    not is_reserved(pattern.tile) and @tiles.get(pattern.tile) is some(tile) and tile.fits(pattern)
  }

// What a tile's patterns have said of it so far, and where they first said so.
data Tile { kind: Kind, material: Material, source: Source, preview: Preview? = none }

// The character that the preview shows for a tile.
data Preview { glyph: Char, source: Source }

spec fn Tile.fits(self, pattern: Pattern) -> Bool {
  @kind == pattern.kind
    and @material == pattern.material
    and (pattern.glyph is none or @preview?.glyph == pattern.glyph)
}

pub fn TileSet.new() -> TileSet { TileSet { patterns: [], tiles: Map() } }

pub fn TileSet.add(edit self, pattern: Pattern, source: Source) {
  proved require not is_reserved(pattern.tile)
  claim if succeeds { @patterns == old @patterns + [pattern] }

  edit tile = @tiles.get_or_insert(pattern.tile, Tile {
    kind: pattern.kind,
    material: pattern.material,
    source,
  })

  tile.check_kind_and_material(pattern, source)
  tile.settle_glyph(pattern, source)
  @patterns.push(pattern)
}

fn Tile.check_kind_and_material(self, pattern: Pattern, source: Source) {
  if pattern.kind != @kind or pattern.material != @material {
    here = grid.describe(pattern.kind, pattern.material)
    there = grid.describe(@kind, @material)
    fail source.refusal(
      "tile {pattern.tile} is for a {here} here, but for a {there} at {@source.text()}"
    )
  }
}

// The first pattern that gives a character settles it. The others may repeat it or leave it out.
fn Tile.settle_glyph(edit self, pattern: Pattern, source: Source) {
  glyph = pattern.glyph else return
  if @preview is some(first) {
    if glyph != first.glyph {
      fail source.refusal(
        "tile {pattern.tile} is shown as `{glyph}` here, but as `{first.glyph}` at {first.source.text()}"
      )
    }
  } else {
    @preview = Preview { glyph, source }
  }
}

// Whether its kind is drawn in the middle, and each condition where its neighbor would be.
pub spec fn is_spelled(pattern: Pattern, rows: [Row]) -> Bool {
  opaque
  rows.size == 3
    and pattern.kind is not :empty
    and rows[1].glyphs.get(1) == patterns.exactly(pattern.kind).symbol
    and every i, offset in grid.neighbor_offsets {
      rows[1 + offset.y].glyphs.get(1 + offset.x) == pattern.conditions[i].symbol
    }
}

pub fn read_pattern(tile: Str, glyph: Char?, material: Material, section: Section) -> Pattern {
  claim if succeeds {
    result.tile == tile
      and result.glyph == glyph
      and result.material == material
      and is_spelled(result, section.rows)
  }

  claim if succeeds { not is_reserved(tile) }

  rows = section.rows
  if is_reserved(tile) {
    fail section.source.refusal("a tile can't be called {tile}, since that name is taken")
  }

  if rows.size != 3 or rows.any(row => row.glyphs.size != 3) {
    fail section.source.refusal("tile {tile} needs a pattern of 3 rows of 3 symbols")
  }

  kind: Kind = match rows[1].glyphs[1] {
    '#' => :wall
    '.' => :floor
    '+' => :door
    else => fail rows[1].source.moved_right(1)
      .refusal("the middle of a pattern has to be `#`, `.` or `+`, the square itself")
  }

  var conditions = [Condition.anything; 8]
  for i, offset in grid.neighbor_offsets {
    row = rows[offset.y + 1]
    x = offset.x + 1
    conditions[i] = Condition.all.first_where(condition => condition.symbol == row.glyphs[x]) else {
      symbols = Condition.all.map(condition => "{condition.symbol}").join(" ")
      fail row.source.moved_right(x).refusal("a pattern's symbols are {symbols}")
    }
  }

  Pattern { tile, glyph, kind, material, conditions }
}
