// How high water must rise for a leak to reach each compartment, and the path that it takes.
import json { Json }
import ./survey { Height, Opening, min_height }

// One opening on a path, and the compartment that the water enters through it.
pub data Step is Json { opening_id: Int, height_mm: Height, into_compartment_id: Int }

pub data Reach { height_mm: Height, path: List<Step> }

// ## What the specification means by a path
// These share no function with the code that they judge.

pub spec fn leads(opening: Opening, from: Int, to: Int) -> Bool {
  opening.condition is not :watertight
    and ((opening.compartment_a == from and opening.compartment_b == to)
      or (opening.compartment_b == from and opening.compartment_a == to))
}

// The compartment that the water is in after the first `count` steps.
pub spec fn place_after(leak: Int, path: [Step], count: Int) -> Int {
  if 0 < count <= path.size { path[count - 1].into_compartment_id } else { leak }
}

pub spec fn is_step(openings: [Opening], from: Int, step: Step) -> Bool {
  any opening in openings {
    opening.id == step.opening_id
      and opening.height_mm == step.height_mm
      and leads(opening, from, step.into_compartment_id)
  }
}

pub spec fn is_path(openings: [Opening], leak: Int, path: [Step], to: Int) -> Bool {
  place_after(leak, path, path.size) == to
    and every at in 0..path.size { is_step(openings, place_after(leak, path, at), path[at]) }
}

// The height of the path's highest opening. The empty path, to the leak itself, holds nothing back.
pub spec fn flood_height(path: [Step]) -> Int {
  claim every step in path { step.height_mm <= result }
  claim path.is_empty() or any step in path { step.height_mm == result }
  claim result >= min_height

  last = path.last() else return min_height
  max(flood_height(path[..path.size - 1]), last.height_mm)
}

// ## The search

// Returns the lowest path to each compartment that a leak can reach, by its id.
pub fn spread(openings: [Opening], leak: Int) -> Map<Int, Reach> {
  // Each path is real, and its height is exactly that of its highest opening.
  claim every id, reach in result {
    is_path(openings, leak, reach.path, id) and reach.height_mm == flood_height(reach.path)
  }

  // Water can't get any further, or anywhere lower. `no_path_is_lower` follows from this.
  claim is_complete(openings, leak, result)

  var reached = Map<Int, Reach>()
  reached[leak] = Reach { height_mm: min_height, path: [] }

  // The compartments whose openings are still to be followed.
  var pending: List<Int> = [leak]

  // Any order gives the same heights. Taking the lowest first means that none is followed twice.
  while pending.find_min_by(id => reached[id].height_mm) is some(lowest) {
    invariant are_real(openings, leak, reached)
    invariant reached.has(leak) and reached[leak].height_mm == min_height
    invariant every id in pending { reached.has(id) }
    invariant every id, _ in reached { pending.has(id) or is_followed(openings, reached, id) }

    from = pending.remove(lowest)
    so_far = copy reached[from]
    for at, opening in openings {
      invariant are_real(openings, leak, reached)
      invariant reached.has(leak) and reached[leak].height_mm == min_height
      invariant reached.has(from) and reached[from].height_mm == so_far.height_mm
      invariant every id in pending { reached.has(id) }
      invariant every id, _ in reached {
        id == from or pending.has(id) or is_followed(openings, reached, id)
      }

      invariant is_followed(openings[..at], reached, from)

      into = opening.other_side(from) else continue
      if not opening.is_open() { continue }

      height_mm = max(so_far.height_mm, opening.height_mm)
      if reached.get(into) is some(known) and known.height_mm <= height_mm { continue }

      step = Step {
        opening_id: opening.id,
        height_mm: opening.height_mm,
        into_compartment_id: into,
      }

      proof one_step_more(openings, leak, so_far.path, from, step)
      reached[into] = Reach { height_mm, path: so_far.path + [step] }
      pending.push_unique(into)
    }
  }

  reached
}

// ## Why the search is right

pub spec fn are_real(openings: [Opening], leak: Int, reached: Map<Int, Reach>) -> Bool {
  every id, reach in reached {
    is_path(openings, leak, reach.path, id) and reach.height_mm == flood_height(reach.path)
  }
}

// The water that's in `from` has gone through each of its openings.
spec fn is_followed(openings: [Opening], reached: Map<Int, Reach>, from: Int) -> Bool {
  every opening in openings {
    into = if opening.compartment_a == from { opening.compartment_b } else { opening.compartment_a }
    if leads(opening, from, into) {
      reached.has(from)
        and reached.has(into)
        and reached[into].height_mm <= max(reached[from].height_mm, opening.height_mm)
    }
  }
}

pub spec fn is_complete(openings: [Opening], leak: Int, reached: Map<Int, Reach>) -> Bool {
  reached.has(leak)
    and reached[leak].height_mm == min_height
    and every id, _ in reached { is_followed(openings, reached, id) }
}

proof fn one_step_more(openings: [Opening], leak: Int, path: [Step], from: Int, step: Step) {
  require is_path(openings, leak, path, from), is_step(openings, from, step)
  claim is_path(openings, leak, path + [step], step.into_compartment_id)
  claim flood_height(path + [step]) == max(flood_height(path), step.height_mm)
}

// Whichever way the water goes, the search found that compartment, and at least as low.
pub proof fn no_path_is_lower(
  openings: [Opening],
  leak: Int,
  reached: Map<Int, Reach>,
  path: [Step],
  to: Int,
) {
  require is_complete(openings, leak, reached), is_path(openings, leak, path, to)
  claim reached.has(to) and reached[to].height_mm <= flood_height(path)

  if not path.is_empty() {
    last = path.size - 1
    no_path_is_lower(openings, leak, reached, path[..last], place_after(leak, path, last))
  }
}
