// Which openings to seal together, so that no threat is left at or below a water height.
part proofs/plans

import json { Json }
import ./cut { Edge }
import ./heights
import ./survey { Compartment, Height, Opening, min_height }

pub type Work = verify | inspect | repair
pub Work is Json

pub data Job is Json {
  opening_id: Int,
  name: Text,
  compartment_a: Int,
  compartment_b: Int,
  height_mm: Height,
  job: Work,
}

pub data Flooded is Json { compartment_id: Int, name: Text }

// `still_floods` is none if `leak` is.
pub data Plan { leak: Int?, water_mm: Height, jobs: List<Job>, still_floods: List<Flooded>? }
pub Plan is Json { writes_null = true }

// ## What a plan has to do
// These share no function with the code that they judge. `sealed` has the ids of some openings.

spec data Problem {
  compartments: List<Compartment>,
  openings: List<Opening>,
  waiting: Set<Int>,
  leak: Int?,
  water_mm: Height,
}

spec fn Problem.left_after(self, sealed: [Int]) -> [Opening] {
  @openings.filter(opening => not sealed.has(opening.id))
}

spec fn Problem.floods_after(self, sealed: [Int], from: Int, to: Int) -> Bool {
  heights.floods(@left_after(sealed), @water_mm, from, to)
}

spec fn Problem.is_at_stake(self, from: Int, to: Compartment) -> Bool {
  (@leak is none or @leak == from) and to.essential_machinery is not none and from != to.id
}

spec fn Problem.is_solved_by(self, sealed: [Int]) -> Bool {
  every from: Int {
    every to in @compartments {
      if @is_at_stake(from, to) { not @floods_after(sealed, from, to.id) }
    }
  }
}

spec fn needs_yard(opening: Opening, waiting: Set<Int>) -> Bool {
  not waiting.has(opening.id) and opening.condition is not :uninspected
}

spec fn Problem.repairs_in(self, sealed: [Int]) -> Int {
  @openings.count(opening => sealed.has(opening.id) and needs_yard(opening, @waiting))
}

spec fn Problem.jobs_in(self, sealed: [Int]) -> Int {
  @openings.count(opening => sealed.has(opening.id))
}

spec fn ids_of(jobs: [Job]) -> [Int] { jobs.map(job => job.opening_id) }

// The jobs have fewer repairs than the other plan, or as many and are fewer. If both tie, the other
// plan lets the leak flood all that these do.
spec fn Problem.is_as_good(self, jobs: [Job], other: [Int]) -> Bool {
  repairs = jobs.count(job => job.job is :repair)
  if repairs != @repairs_in(other) { return repairs < @repairs_in(other) }
  if jobs.size != @jobs_in(other) { return jobs.size < @jobs_in(other) }

  from = @leak else return true
  every to: Int {
    if @floods_after(ids_of(jobs), from, to) { @floods_after(other, from, to) }
  }
}

spec fn is_job_for(job: Job, opening: Opening, waiting: Set<Int>) -> Bool {
  job.opening_id == opening.id
    and job.name == opening.name
    and job.compartment_a == opening.compartment_a
    and job.compartment_b == opening.compartment_b
    and job.height_mm == opening.height_mm
    and (job.job is :verify) == waiting.has(opening.id)
    and (job.job is :repair) == needs_yard(opening, waiting)
}

// The lowest comes first, and then the earlier record.
spec fn is_in_order(jobs: [Job]) -> Bool {
  every i in 0..jobs.size {
    every j in i..jobs.size {
      jobs[i].height_mm < jobs[j].height_mm
        or (jobs[i].height_mm == jobs[j].height_mm and jobs[i].opening_id <= jobs[j].opening_id)
    }
  }
}

spec fn Problem.still_floods(self, sealed: [Int], from: Int) -> [Flooded] {
  @compartments
    .filter(it => it.id != from and @floods_after(sealed, from, it.id))
    .map(it => Flooded { compartment_id: it.id, name: it.name })
}

// ## Making one

// `waiting` has the ids of the openings whose repair is waiting for a decision. With no `leak`, the
// plan covers a leak in any one compartment.
pub fn make(
  compartments: [Compartment],
  openings: [Opening],
  waiting: Set<Int>,
  leak: Int?,
  water_mm: Height,
) -> Plan {
  // The openings are in order of id, so no id is repeated.
  require every at in 1..openings.size { openings[at - 1].id < openings[at].id }

  spec problem = Problem { compartments, openings, waiting, leak, water_mm }
  claim problem.is_solved_by(ids_of(result.jobs))
  claim every other: [Int] {
    if problem.is_solved_by(other) { problem.is_as_good(result.jobs, other) }
  }

  claim every job in result.jobs {
    any opening in openings { is_job_for(job, opening, waiting) }
  }

  claim is_in_order(result.jobs)
  claim result.leak == leak and result.water_mm == water_mm
  claim if leak is some(from) {
    result.still_floods is some(listed)
      and listed == problem.still_floods(ids_of(result.jobs), from)
  } else {
    result.still_floods is none
  }

  proof heights.ids_differ(openings)
  passable = openings.filter(opening => opening.lets_through(water_mm))
  machinery =
    Set.of(compartments.filter(it => it.is_essential() and leak != it.id).map(it => it.id))
  prove problem.has_machinery(machinery)
  source = leak else {
    // The leak may be just the other side of any opening into machinery, so there's no choice.
    needed = passable.filter(opening => leads_to_any(opening, machinery))
    jobs = jobs_for(needed, waiting)
    prove identical(needed, problem.into_machinery(machinery))
    proof sealing_machinery_is_best(problem, machinery, jobs)
    return Plan { leak, water_mm, jobs, still_floods: none }
  }

  edges = edges_for(passable, waiting)
  wet = cut.cheapest_side(edges, source, machinery)
  needed = passable.filter(it => wet.has(it.compartment_a) != wet.has(it.compartment_b))
  still_floods = compartments
    .filter(it => it.id != source and wet.has(it.id))
    .map(it => Flooded { compartment_id: it.id, name: it.name })
  jobs = jobs_for(needed, waiting)

  prove identical(passable, problem.passable())
  proof around_a_set(problem, wet, needed)
  proof cheapest_cut_is_best(problem, source, machinery, edges, wet.keys(), jobs)
  proof filter_same(
    compartments,
    it => it.id != source and wet.has(it.id),
    it => it.id != source and problem.floods_after(ids_of(jobs), source, it.id),
  )
  Plan { leak, water_mm, jobs, still_floods }
}

fn leads_to_any(opening: Opening, compartments: Set<Int>) -> Bool {
  opening.compartment_a != opening.compartment_b
    and (compartments.has(opening.compartment_a) or compartments.has(opening.compartment_b))
}

// One repair costs more than all the other jobs together, so the cheapest cut has the fewest
// repairs, and then the fewest jobs.
fn edges_for(passable: [Opening], waiting: Set<Int>) -> List<Edge> {
  claim are_edges_for(result, passable, waiting, passable.size)

  repair_cost = u32(passable.size + 1)
  passable.map(opening => Edge {
    a: opening.compartment_a,
    b: opening.compartment_b,
    cost: if work_for(opening, waiting) is :repair { repair_cost } else { 1 },
  })
}

fn work_for(opening: Opening, waiting: Set<Int>) -> Work {
  if waiting.has(opening.id) { return :verify }

  // Only a door can be uninspected.
  if opening.condition is :uninspected { :inspect } else { :repair }
}

fn jobs_for(needed: [Opening], waiting: Set<Int>) -> List<Job> {
  claim are_jobs_for(result, needed, waiting)
  claim every job in result {
    any opening in needed { is_job_for(job, opening, waiting) }
  }

  claim is_in_order(result)

  jobs = needed.map(opening => Job {
    opening_id: opening.id,
    name: opening.name,
    compartment_a: opening.compartment_a,
    compartment_b: opening.compartment_b,
    height_mm: opening.height_mm,
    job: work_for(opening, waiting),
  })

  jobs.sorted_by(job => (job.height_mm, job.opening_id))
}
