// Which openings to seal together, so that no threat is left at or below a water height.
import json { Json }
import ./cut { Edge }
import ./survey { Compartment, Height, Opening }

pub type Work = verify | inspect | repair
pub Work is Json

pub data Job is Json {
  opening_id: Int,
  name: Text,
  compartment_a: Int,
  compartment_b: Int,
  height_mm: Height,
  job: Work,
}

pub data Flooded is Json { compartment_id: Int, name: Text }

// `still_floods` is none if `leak` is.
pub data Plan { leak: Int?, water_mm: Height, jobs: List<Job>, still_floods: List<Flooded>? }
pub Plan is Json { writes_null = true }

// `waiting` has the ids of the openings whose repair is waiting for a decision. With no `leak`, the
// plan covers a leak in any one compartment.
pub fn make(
  compartments: [Compartment],
  openings: [Opening],
  waiting: Set<Int>,
  leak: Int?,
  water_mm: Height,
) -> Plan {
  passable = openings.filter(opening => opening.lets_through(water_mm))
  machinery =
    Set.of(compartments.filter(it => it.is_essential() and leak != it.id).map(it => it.id))
  source = leak else {
    // The leak may be just the other side of any opening into machinery, so there's no choice.
    needed = passable.filter(opening => leads_to_any(opening, machinery))
    return Plan { leak, water_mm, jobs: jobs_for(needed, waiting), still_floods: none }
  }

  wet = cut.cheapest_side(edges_for(passable, waiting), source, machinery)
  needed = passable.filter(it => wet.has(it.compartment_a) != wet.has(it.compartment_b))
  still_floods = compartments
    .filter(it => it.id != source and wet.has(it.id))
    .map(it => Flooded { compartment_id: it.id, name: it.name })
  Plan { leak, water_mm, jobs: jobs_for(needed, waiting), still_floods }
}

fn leads_to_any(opening: Opening, compartments: Set<Int>) -> Bool {
  opening.compartment_a != opening.compartment_b
    and (compartments.has(opening.compartment_a) or compartments.has(opening.compartment_b))
}

// One repair costs more than all the other jobs together, so the cheapest cut has the fewest
// repairs, and then the fewest jobs.
fn edges_for(passable: [Opening], waiting: Set<Int>) -> List<Edge> {
  repair_cost = u32(passable.size + 1)
  passable.map(opening => Edge {
    a: opening.compartment_a,
    b: opening.compartment_b,
    cost: if work_for(opening, waiting) is :repair { repair_cost } else { 1 },
  })
}

fn work_for(opening: Opening, waiting: Set<Int>) -> Work {
  if waiting.has(opening.id) { return :verify }

  // Only a door can be uninspected.
  if opening.condition is :uninspected { :inspect } else { :repair }
}

fn jobs_for(needed: [Opening], waiting: Set<Int>) -> List<Job> {
  jobs = needed.map(opening => Job {
    opening_id: opening.id,
    name: opening.name,
    compartment_a: opening.compartment_a,
    compartment_b: opening.compartment_b,
    height_mm: opening.height_mm,
    job: work_for(opening, waiting),
  })

  jobs.sorted_by(job => (job.height_mm, job.opening_id))
}
