// The flood height between two compartments, as a number that claims can compare and add up.
// `findings.for_leak` is proved to report this number, and that it's the lowest path's height.
import ./flood { Reach, Step, flood_height, is_complete, is_path, place_after }
import ./survey { Height, Opening, max_height, min_height }

// Stands for the height of a compartment that never floods. It's above every opening.
pub const dry = max_height + 1

// The water either does without the last opening, or goes through it one way or the other.
pub spec fn height_between(openings: [Opening], from: Int, to: Int) -> Int {
  claim min_height <= result <= dry
  claim if from == to { result == min_height }

  last = openings.last() else return if from == to { min_height } else { dry }
  rest = openings[..openings.size - 1]
  around = height_between(rest, from, to)
  if last.condition is :watertight { return around }

  (a, b) = (last.compartment_a, last.compartment_b)
  forward = max(height_between(rest, from, a), height_between(rest, b, to))
  backward = max(height_between(rest, from, b), height_between(rest, a, to))
  min(around, max(last.height_mm, min(forward, backward)))
}

// With no water height, whatever isn't dry floods.
pub spec fn floods(openings: [Opening], water_mm: Height?, from: Int, to: Int) -> Bool {
  height_between(openings, from, to) <= (water_mm else max_height)
}

// ## Facts about it

pub proof fn same_both_ways(openings: [Opening], from: Int, to: Int) {
  claim height_between(openings, from, to) == height_between(openings, to, from)

  if openings.last() is some(last) {
    rest = openings[..openings.size - 1]
    same_both_ways(rest, from, to)
    same_both_ways(rest, from, last.compartment_a)
    same_both_ways(rest, from, last.compartment_b)
    same_both_ways(rest, last.compartment_a, to)
    same_both_ways(rest, last.compartment_b, to)
  }
}

pub proof fn no_higher_than_via(openings: [Opening], from: Int, via: Int, to: Int) {
  claim height_between(openings, from, to)
    <= max(height_between(openings, from, via), height_between(openings, via, to))

  if openings.last() is some(last) {
    rest = openings[..openings.size - 1]
    (a, b) = (last.compartment_a, last.compartment_b)
    no_higher_than_via(rest, from, via, to)
    no_higher_than_via(rest, from, via, a)
    no_higher_than_via(rest, from, via, b)
    no_higher_than_via(rest, a, via, to)
    no_higher_than_via(rest, b, via, to)
    no_higher_than_via(rest, from, a, to)
    no_higher_than_via(rest, from, b, to)
  }
}

pub proof fn no_higher_than_opening(openings: [Opening], opening: Opening) {
  require openings.has(opening), opening.condition is not :watertight
  claim height_between(openings, opening.compartment_a, opening.compartment_b) <= opening.height_mm
  claim height_between(openings, opening.compartment_b, opening.compartment_a) <= opening.height_mm

  last = openings.size - 1
  if openings[last] != opening { no_higher_than_opening(openings[..last], opening) }
}

// No opening lets water get anywhere lower than `level` says.
pub spec fn holds_back(opening: Opening, level_a: Int, level_b: Int) -> Bool {
  opening.condition is :watertight
    or (level_b <= max(level_a, opening.height_mm) and level_a <= max(level_b, opening.height_mm))
}

// Give each compartment a level. If no one opening can undercut those, then no path can.
pub proof fn no_lower_than_levels(openings: [Opening], level: fn(Int) -> Int, from: Int, to: Int) {
  require every opening in openings {
    holds_back(opening, level(opening.compartment_a), level(opening.compartment_b))
  }

  claim height_between(openings, from, to) == dry
    or level(to) <= max(level(from), height_between(openings, from, to))

  if openings.last() is some(last) {
    rest = openings[..openings.size - 1]
    no_lower_than_levels(rest, level, from, to)
    no_lower_than_levels(rest, level, from, last.compartment_a)
    no_lower_than_levels(rest, level, from, last.compartment_b)
    no_lower_than_levels(rest, level, last.compartment_a, to)
    no_lower_than_levels(rest, level, last.compartment_b, to)
  }
}

// ## It's what the search finds

proof fn no_higher_than_path(openings: [Opening], leak: Int, path: [Step], to: Int) {
  require is_path(openings, leak, path, to)
  claim height_between(openings, leak, to) <= flood_height(path)

  if not path.is_empty() {
    last = path.size - 1
    from = place_after(leak, path, last)
    no_higher_than_path(openings, leak, path[..last], from)
    no_higher_than_via(openings, leak, from, to)
    prove every opening in openings {
      if flood.leads(opening, from, to) { height_between(openings, from, to) <= opening.height_mm }
    } by {
      no_higher_than_opening(openings, opening)
    }
  }
}

pub spec fn height_in(reached: Map<Int, Reach>, id: Int) -> Int {
  if reached.has(id) { reached[id].height_mm } else { dry }
}

pub proof fn is_what_spreads(openings: [Opening], leak: Int, reached: Map<Int, Reach>, to: Int) {
  require is_complete(openings, leak, reached), flood.are_real(openings, leak, reached)
  claim height_between(openings, leak, to) == height_in(reached, to)

  no_lower_than_levels(openings, id => height_in(reached, id), leak, to)
  if reached.has(to) { no_higher_than_path(openings, leak, reached[to].path, to) }
}

// ## Sealing an opening

pub spec fn without(openings: [Opening], sealed: Int?) -> [Opening] {
  openings.filter(opening => sealed != opening.id)
}

// More openings never raise a flood height.
proof fn more_is_no_higher(fewer: [Opening], more: [Opening], from: Int, to: Int) {
  require every opening in fewer { more.has(opening) }
  claim height_between(more, from, to) <= height_between(fewer, from, to)

  prove every opening in fewer {
    holds_back(
      opening,
      height_between(more, from, opening.compartment_a),
      height_between(more, from, opening.compartment_b),
    )
  } by {
    if opening.condition is not :watertight {
      no_higher_than_opening(more, opening)
      no_higher_than_via(more, from, opening.compartment_a, opening.compartment_b)
      no_higher_than_via(more, from, opening.compartment_b, opening.compartment_a)
    }
  }

  no_lower_than_levels(fewer, id => height_between(more, from, id), from, to)
}

// A repair never makes a compartment flood sooner.
pub proof fn sealing_never_lowers(openings: [Opening], sealed: Int, from: Int, to: Int) {
  claim height_between(openings, from, to) <= height_between(without(openings, sealed), from, to)
}

pub spec fn have_distinct_ids(openings: [Opening]) -> Bool {
  every first in openings {
    every second in openings { first.id != second.id or first == second }
  }
}

pub proof fn ids_differ(openings: [Opening]) {
  require every at in 1..openings.size { openings[at - 1].id < openings[at].id }
  claim have_distinct_ids(openings)
}

pub spec fn cuts_off(openings: [Opening], sealed: Int, from: Int, to: Int) -> Bool {
  height_between(openings, from, to) < dry
    and height_between(without(openings, sealed), from, to) == dry
}

// If sealing an opening parts `x` from `y`, there's no way around it. So whatever still floods
// never needed it.
pub proof fn cut_raises_nothing(
  openings: [Opening],
  sealed: Int,
  x: Int,
  y: Int,
  from: Int,
  to: Int,
) {
  require have_distinct_ids(openings), cuts_off(openings, sealed, x, y)

  spec rest = without(openings, sealed)
  claim height_between(rest, from, to) == dry
    or height_between(rest, from, to) == height_between(openings, from, to)

  sealing_never_lowers(openings, sealed, from, to)
  if openings.first_where(opening => opening.id == sealed) is some(cut) {
    (a, b) = (cut.compartment_a, cut.compartment_b)
    more_is_no_higher(openings, rest + [cut], x, y)
    more_is_no_higher(openings, rest + [cut], from, to)
    prove height_between(rest, a, b) == dry by {
      parted_ends(rest, x, y, a, b)
      parted_ends(rest, x, y, b, a)
      same_both_ways(rest, a, b)
    }

    same_both_ways(rest, from, a)
    same_both_ways(rest, from, b)
    same_both_ways(rest, a, to)
    same_both_ways(rest, b, to)
    parted_ends(rest, a, b, from, to)
    parted_ends(rest, b, a, from, to)
  }
}

// If `x` is parted from `y`, then so is one of the three legs of a way by `a` and `b`.
proof fn parted_ends(openings: [Opening], x: Int, y: Int, a: Int, b: Int) {
  claim if height_between(openings, x, y) == dry {
    height_between(openings, x, a) == dry
      or height_between(openings, a, b) == dry
      or height_between(openings, b, y) == dry
  }
}

// ## Openings above the water

pub spec fn under_water(openings: [Opening], water_mm: Height?) -> [Opening] {
  openings.filter(opening => opening.height_mm <= (water_mm else max_height))
}

// Leaving them out changes no height that the water reaches, and makes the rest dry.
pub proof fn only_under_water_counts(openings: [Opening], water_mm: Height?, from: Int, to: Int) {
  claim height_between(under_water(openings, water_mm), from, to)
    == if floods(openings, water_mm, from, to) { height_between(openings, from, to) } else { dry }

  if openings.last() is some(last) {
    rest = openings[..openings.size - 1]
    only_under_water_counts(rest, water_mm, from, to)
    only_under_water_counts(rest, water_mm, from, last.compartment_a)
    only_under_water_counts(rest, water_mm, from, last.compartment_b)
    only_under_water_counts(rest, water_mm, last.compartment_a, to)
    only_under_water_counts(rest, water_mm, last.compartment_b, to)
  }
}

pub proof fn sealing_under_water(openings: [Opening], water_mm: Height?, sealed: Int) {
  claim identical(
    without(under_water(openings, water_mm), sealed),
    under_water(without(openings, sealed), water_mm),
  )

  if not openings.is_empty() {
    sealing_under_water(openings[..openings.size - 1], water_mm, sealed)
  }
}
