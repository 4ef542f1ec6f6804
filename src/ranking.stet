// Which single repair protects the essential machinery most.
//
// A threat is a leak in one compartment that can reach the machinery in another, at or below any
// water height. Sealing an opening removes some threats, or raises their flood heights.
part proofs/pools, proofs/gains

import graph { UnionFind }
import json { Json }
import ./heights { dry, floods, height_between, under_water, without }
import ./pairs
import ./survey { Compartment, Height, Opening, min_height }

// The rise is the sum over all threats.
pub data Gain { threats_removed: Int = 0, rise_mm: Int = 0 }
pub Gain is Json

pub data Candidate is Json { opening_id: Int, name: Text, height_mm: Height, gain: Gain }

// ## What a repair gains
// These share no function with the code that they judge.

spec fn is_at_stake(leak: Int?, from: Compartment, to: Compartment) -> Bool {
  (leak is none or leak == from.id) and to.essential_machinery is not none and from.id != to.id
}

spec fn is_removed(
  openings: [Opening],
  leak: Int?,
  water_mm: Height?,
  sealed: Int,
  from: Compartment,
  to: Compartment,
) -> Bool {
  is_at_stake(leak, from, to)
    and floods(openings, water_mm, from.id, to.id)
    and not floods(without(openings, sealed), water_mm, from.id, to.id)
}

spec fn rise(
  openings: [Opening],
  leak: Int?,
  water_mm: Height?,
  sealed: Int,
  from: Compartment,
  to: Compartment,
) -> Int {
  before = height_between(openings, from.id, to.id)
  after = height_between(without(openings, sealed), from.id, to.id)
  remains = floods(without(openings, sealed), water_mm, from.id, to.id)
  if is_at_stake(leak, from, to) and remains { after - before } else { 0 }
}

pub spec fn is_gain(
  compartments: [Compartment],
  openings: [Opening],
  leak: Int?,
  water_mm: Height?,
  sealed: Int,
  gain: Gain,
) -> Bool {
  gain.threats_removed == compartments.sum(
    from => compartments.count(to => is_removed(openings, leak, water_mm, sealed, from, to))
  )
    and gain.rise_mm == compartments.sum(
      from => compartments.sum(to => rise(openings, leak, water_mm, sealed, from, to))
    )
}

pub spec fn is_at_least(gain: Gain, other: Gain) -> Bool {
  gain.threats_removed > other.threats_removed
    or (gain.threats_removed == other.threats_removed and gain.rise_mm >= other.rise_mm)
}

// Repairs that gain the same go by the lower opening, and then by the earlier record.
pub spec fn breaks_tie(first: Candidate, second: Candidate) -> Bool {
  first.height_mm < second.height_mm
    or (first.height_mm == second.height_mm and first.opening_id <= second.opening_id)
}

// Returns a repair for each opening that lets water through, the best first. With no `leak`, every
// compartment counts as a place for one. Each opening has to join two of `compartments`.
pub fn rank(
  compartments: [Compartment],
  openings: [Opening],
  leak: Int?,
  water_mm: Height?,
) -> List<Candidate> {
  // Both lists are in order of id, so no id is repeated.
  require every at in 1..compartments.size { compartments[at - 1].id < compartments[at].id }
  require every at in 1..openings.size { openings[at - 1].id < openings[at].id }

  claim every candidate in result {
    is_gain(compartments, openings, leak, water_mm, candidate.opening_id, candidate.gain)
  }

  claim every i in 0..result.size {
    every j in i..result.size { is_at_least(result[i].gain, result[j].gain) }
  }

  claim every i in 0..result.size {
    every j in i..result.size {
      if result[i].gain == result[j].gain { breaks_tie(result[i], result[j]) }
    }
  }

  // Every open opening is listed once, as it was recorded, and no watertight one.
  claim every opening in openings {
    opening.condition is :watertight
      or any candidate in result { candidate.opening_id == opening.id }
  }

  claim every candidate in result {
    any opening in openings {
      opening.id == candidate.opening_id
        and opening.name == candidate.name
        and opening.height_mm == candidate.height_mm
        and opening.condition is not :watertight
    }
  }

  claim every id: Int {
    result.count(candidate => candidate.opening_id == id)
      == openings.count(opening => opening.id == id and opening.condition is not :watertight)
  }

  // An opening above the water carries no threat, so it's listed but not measured.
  layout =
    Layout.new(compartments, openings.filter(opening => opening.lets_through(water_mm)), leak)
  gains = gains_by_opening(layout)
  open = openings.filter(opening => opening.is_open())
  var candidates = open.map(opening => Candidate {
    opening_id: opening.id,
    name: opening.name,
    height_mm: opening.height_mm,
    gain: gains.get(opening.id) else Gain {},
  })

  proof compartments_differ(compartments)
  proof heights.ids_differ(openings)
  prove every candidate in candidates {
    is_gain(compartments, openings, leak, water_mm, candidate.opening_id, candidate.gain)
  } by {
    sealed = candidate.opening_id
    measure_is_gain(
      Trial { layout, compartments, openings, leak, water_mm, sealed },
      candidate.gain,
    )
  }

  // Of two repairs that gain the same, the lower opening is under water first.
  candidates.sort_by(
    it => (-it.gain.threats_removed, -it.gain.rise_mm, it.height_mm, it.opening_id)
  )
  candidates
}

// ## Measuring every threat at once
// Raising the water through the openings in order of height joins compartments into pools. When an
// opening joins two pools, its height is the flood height from each leak in one to all the
// machinery in the other. So one pass totals every threat, without following any path.

data Pool { leaks: Int, machinery: Int }
data Link { opening_id: Int, a: Size, b: Size, height_mm: Height }

// Each compartment as a pool of its own, and the links between their positions, lowest first.
data Layout { pools: List<Pool>, links: List<Link> }

fn Layout.new(compartments: [Compartment], open: [Opening], leak: Int?) -> Layout {
  proved require every opening in open { opening.condition is not :watertight }
  claim result.describes(compartments, open, leak)

  var positions = Map<Int, Size>(), pools = List<Pool>()
  for position, compartment in compartments {
    invariant every id, at in positions { at < position and compartments[at].id == id }

    positions[compartment.id] = position
    pools.push(Pool {
      leaks: if leak is none or leak == compartment.id { 1 } else { 0 },
      machinery: if compartment.is_essential() { 1 } else { 0 },
    })
  }

  links = open.map(opening => Link {
    opening_id: opening.id,
    a: positions[opening.compartment_a],
    b: positions[opening.compartment_b],
    height_mm: opening.height_mm,
  })

  Layout { pools, links: links.sorted_by(link => link.height_mm) }
}

// `joined_by` has the ids of the openings that joined two pools.
data Exposure { threats: Int = 0, total_height_mm: Int = 0, joined_by: List<Int> = [] }

fn Layout.exposure(self, sealed: Int?) -> Exposure {
  spec pass = Pass { layout: self, sealed }
  claim result.threats == pass.threats(@links.size)
  claim result.total_height_mm == pass.total_height(@links.size)
  claim pass.lists_joins(@links.size, result.joined_by)

  var sets = UnionFind.new(), pools = copy @pools, exposure = Exposure {}
  proof before_any_link(pass)
  for at, link in @links {
    invariant every position: Int { sets.smallest_in_set(position) == pass.pool_of(at, position) }
    invariant pass.has_totals(at, pools) and pass.lists_joins(at, exposure.joined_by)
    invariant exposure.threats == pass.threats(at)
    invariant exposure.total_height_mm == pass.total_height(at)

    proof idle_link(pass, at, pools)
    if sealed == link.opening_id { continue }
    (a, b) = (sets.find(link.a), sets.find(link.b))
    if a == b { continue }

    spec earlier = pools
    threats = pools[a].leaks * pools[b].machinery + pools[b].leaks * pools[a].machinery
    exposure.threats += threats
    exposure.total_height_mm += threats * link.height_mm
    exposure.joined_by.push(link.opening_id)

    _ = sets.union(a, b)
    pools[sets.find(a)] = Pool {
      leaks: pools[a].leaks + pools[b].leaks,
      machinery: pools[a].machinery + pools[b].machinery,
    }

    proof joining_link(pass, at, earlier, pools)
  }

  exposure
}

// An opening that's left out gains nothing: it joined no pools, so there's as low a way around it.
fn gains_by_opening(layout: Layout) -> Map<Int, Gain> {
  claim every id: Int { layout.measures(id, result.get(id) else Gain {}) }

  before = layout.exposure(none)
  prove every id: Int {
    if not before.joined_by.has(id) { layout.measures(id, Gain {}) }
  } by {
    idle_opening_gains_nothing(layout, before.joined_by, id)
  }

  var gains = Map<Int, Gain>()
  for at, id in before.joined_by {
    invariant every sealed, gain in gains { layout.measures(sealed, gain) }
    invariant every sealed in before.joined_by[..at] { gains.has(sealed) }

    gains[id] = gain_between(before, layout.exposure(id))
  }

  gains
}

fn gain_between(before: Exposure, after: Exposure) -> Gain {
  // If any threat is removed, there was no way around the opening. The threats that are left never
  // went through it, so their heights are as they were.
  if after.threats < before.threats {
    return Gain { threats_removed: before.threats - after.threats }
  }

  Gain { rise_mm: after.total_height_mm - before.total_height_mm }
}
