// Chooses a square's tile from its neighbors.
import ./grid { Kind, Material, Neighbor, Neighbors }

// What a pattern asks of one neighbor. The less that it allows, the more it scores.
pub table Condition | symbol: Char | half_points: u8 {
  wall              | '#'          | 6
  floor             | '.'          | 6
  door              | '+'          | 6
  empty             | '_'          | 6
  wall_or_door      | '='          | 4
  floor_or_empty    | '-'          | 4
  not_wall          | '!'          | 2
  anything          | '?'          | 0
  same              | 's'          | 8
  different         | 'x'          | 1
}

fn Condition.allows(self, neighbor: Neighbor, middle: Kind) -> Bool {
  allows(self, neighbor.kind(middle), neighbor is :same)
}

table allows(condition: Condition, kind: Kind, is_same: Bool) -> Bool {
  :wall           | :wall                     | _     => true
  :floor          | :floor                    | _     => true
  :door           | :door                     | _     => true
  :empty          | :empty                    | _     => true
  :wall_or_door   | :wall or :door            | _     => true
  :floor_or_empty | :floor or :empty          | _     => true
  :not_wall       | :floor or :door or :empty | _     => true
  :anything       | _                         | _     => true
  :same           | _                         | true  => true
  :different      | _                         | false => true
  _               | _                         | _     => false
}

pub table exactly(kind: Kind) -> Condition {
  :wall  => :wall
  :floor => :floor
  :door  => :door
  :empty => :empty
}

// All that a square's tile depends on.
pub data Site { kind: Kind, material: Material, neighbors: Neighbors }

// Whether it can do without a pattern, and keep the tile that's named after its kind.
pub fn Site.has_plain_tile(self) -> Bool { @kind is not :wall and @material is none }

pub data Pattern {
  tile: Text,
  glyph: Char?,                // how the preview shows the tile
  kind: Kind,                  // of the square in its middle
  material: Material,          // of that square too
  conditions: [Condition; 8],  // in the order of Neighbors
}

pub fn Pattern.matches(self, site: Site) -> Bool {
  claim result
    == (@kind == site.kind
      and @material == site.material
      and every i in 0..8 { @conditions[i].allows(site.neighbors[i], @kind) })

  if @kind != site.kind { return false }
  for i, condition in @conditions {
    if not condition.allows(site.neighbors[i], @kind) { return false }
  }

  @material == site.material
}

pub fn Pattern.specificity(self) -> Int { @conditions.sum(condition => Int(condition.half_points)) }

// Whether the pattern at `chosen` matches, and beats all the others that do. The first wins a tie.
pub spec fn is_best(patterns: [Pattern], site: Site, chosen: Int) -> Bool {
  0 <= chosen < patterns.size and patterns[chosen].matches(site) and every i, other in patterns {
    if other.matches(site) {
      other.specificity() < patterns[chosen].specificity()
        or (other.specificity() == patterns[chosen].specificity() and chosen <= i)
    }
  }
}

// The positions of the patterns for each kind and material, so that a square only tries its own.
pub type Groups = Map<(Kind, Material), List<Size>>

// Whether each of the first `count` patterns is in its group, and each group is in order.
pub spec fn are_grouped(patterns: [Pattern], groups: Groups, count: Int) -> Bool {
  count <= patterns.size
    and (every i in 0..count {
      groups.get((patterns[i].kind, patterns[i].material)) is some(group) and group.has(i)
    })
    and every _, group in groups {
      every j, position in group {
        position < count and every i in 0..j { group[i] < position }
      }
    }
}

pub fn grouped(patterns: [Pattern]) -> Groups {
  claim are_grouped(patterns, result, patterns.size)

  var groups = Groups()
  for i, pattern in patterns {
    invariant are_grouped(patterns, groups, i)

    groups.get_or_insert((pattern.kind, pattern.material), []).push(i)
  }

  groups
}

// Returns the position of the most specific pattern that matches.
pub fn choose(patterns: [Pattern], groups: Groups, site: Site) -> Size? {
  proved require are_grouped(patterns, groups, patterns.size)
  claim (result is none) == every pattern in patterns { not pattern.matches(site) }
  claim if result is some(chosen) { is_best(patterns, site, chosen) }

  group = try groups.get((site.kind, site.material))
  prove every i, pattern in patterns {
    if pattern.matches(site) { group.has(i) }
  }

  var best: Size? = none
  for done, i in group {
    invariant (best is none) == every d in 0..done { not patterns[group[d]].matches(site) }
    invariant if best is some(chosen) {
      group[..done].has(chosen) and patterns[chosen].matches(site) and every d in 0..done {
        if patterns[group[d]].matches(site) {
          patterns[group[d]].specificity() < patterns[chosen].specificity()
            or (patterns[group[d]].specificity() == patterns[chosen].specificity()
              and chosen <= group[d])
        }
      }
    }

    pattern = patterns[i]
    if not pattern.matches(site) { continue }
    if best is some(chosen) and patterns[chosen].specificity() >= pattern.specificity() { continue }
    best = i
  }

  best
}

spec fn is_within(narrow: Condition, wide: Condition, middle: Kind) -> Bool {
  every neighbor: Neighbor {
    if narrow.allows(neighbor, middle) { wide.allows(neighbor, middle) }
  }
}

// So the rule below has something to say about `s` and `x`.
claim every middle: Kind { is_within(:same, exactly(middle), middle) }
claim is_within(:not_wall, :different, :wall) and is_within(:empty, :different, :floor)

proof fn narrower_scores_more(narrow: Condition, wide: Condition, middle: Kind) {
  require is_within(narrow, wide, middle)
  claim narrow == wide or narrow.half_points > wide.half_points

  prove if narrow.allows(:same, middle) { wide.allows(:same, middle) }
  prove every kind in Kind.all {
    if narrow.allows(:other(kind), middle) { wide.allows(:other(kind), middle) }
  }
}

// A pattern that's written for a special case is never hidden by a more general one, wherever the
// two stand in the list.
pub proof fn special_case_wins(patterns: [Pattern], site: Site, special: Size, general: Size) {
  require special < patterns.size, general < patterns.size
  require patterns[special].matches(site)
  require every i in 0..8 {
    is_within(patterns[special].conditions[i], patterns[general].conditions[i], site.kind)
  }

  require any i in 0..8 {
    patterns[special].conditions[i] != patterns[general].conditions[i]
  }

  claim not is_best(patterns, site, general)

  (narrow, wide) = (patterns[special].conditions, patterns[general].conditions)
  prove every i in 0..8 {
    narrow[i] == wide[i] or narrow[i].half_points > wide[i].half_points
  } by {
    narrower_scores_more(narrow[i], wide[i], site.kind)
  }
}
