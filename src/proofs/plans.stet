// Why the cheapest cut is the best plan. Any plan that would do seals every opening around the
// compartments that it lets flood, so it's no better than that cut.
part of plan

spec fn Problem.is_passable(self, opening: Opening) -> Bool {
  opening.condition is not :watertight and opening.height_mm <= @water_mm
}

spec fn Problem.passable(self) -> [Opening] { @openings.filter(opening => @is_passable(opening)) }

spec fn crosses(opening: Opening, side: [Int]) -> Bool {
  side.has(opening.compartment_a) != side.has(opening.compartment_b)
}

// The openings that let water in or out of some compartments.
spec fn Problem.around(self, side: [Int]) -> [Opening] {
  @passable().filter(opening => crosses(opening, side))
}

spec fn seals_all(sealed: [Int], openings: [Opening]) -> Bool {
  every opening in openings { sealed.has(opening.id) }
}

spec fn repairs_among(openings: [Opening], waiting: Set<Int>) -> Int {
  openings.count(opening => needs_yard(opening, waiting))
}

spec fn are_jobs_for(jobs: [Job], needed: [Opening], waiting: Set<Int>) -> Bool {
  jobs.size == needed.size
    and jobs.count(job => job.job is :repair) == repairs_among(needed, waiting)
    and seals_all(ids_of(jobs), needed)
    and every id in ids_of(jobs) {
      any opening in needed { opening.id == id }
    }
}

// `machinery` has the compartments that the plan has to protect.
spec fn Problem.has_machinery(self, machinery: Set<Int>) -> Bool {
  every id: Int {
    machinery.has(id) == any it in @compartments {
      it.id == id and it.essential_machinery is not none and @leak != id
    }
  }
}

// ## Where the water stops

proof fn sealed_side_holds(problem: Problem, sealed: [Int], side: [Int], from: Int, to: Int) {
  require seals_all(sealed, problem.around(side)), side.has(from), not side.has(to)
  claim not problem.floods_after(sealed, from, to) and not problem.floods_after(sealed, to, from)

  left = problem.left_after(sealed)
  heights.no_lower_than_levels(
    left,
    id => if side.has(id) { min_height } else { problem.water_mm + 1 },
    from,
    to,
  )
  heights.same_both_ways(left, from, to)
}

proof fn unsealed_opening_floods(problem: Problem, sealed: [Int], from: Int, opening: Opening) {
  require problem.passable().has(opening), not sealed.has(opening.id)
  claim problem.floods_after(sealed, from, opening.compartment_a)
    == problem.floods_after(sealed, from, opening.compartment_b)

  left = problem.left_after(sealed)
  heights.no_higher_than_opening(left, opening)
  heights.no_higher_than_via(left, from, opening.compartment_a, opening.compartment_b)
  heights.no_higher_than_via(left, from, opening.compartment_b, opening.compartment_a)
}

// The compartments that a leak floods, including its own.
spec fn Problem.wet_after(self, sealed: [Int], from: Int) -> [Int] {
  ends = @passable().map(it => it.compartment_a) + @passable().map(it => it.compartment_b)
  ([from] + ends).filter(id => @floods_after(sealed, from, id))
}

proof fn wet_side_is_sealed(problem: Problem, sealed: [Int], from: Int) {
  spec wet = problem.wet_after(sealed, from)
  claim wet.has(from) and every id in wet { problem.floods_after(sealed, from, id) }
  claim seals_all(sealed, problem.around(wet))

  prove every opening in problem.passable() {
    sealed.has(opening.id) or not crosses(opening, wet)
  } by {
    if not sealed.has(opening.id) { unsealed_opening_floods(problem, sealed, from, opening) }
  }
}

// ## Counting the work

// A plan that seals all of some passable openings has at least their work.
proof fn has_work_of(problem: Problem, sealed: [Int], is_needed: fn(Opening) -> Bool) {
  spec needed = problem.passable().filter(is_needed)

  require seals_all(sealed, needed)

  claim repairs_among(needed, problem.waiting) <= problem.repairs_in(sealed)
  claim needed.size <= problem.jobs_in(sealed)

  decreases problem.openings.size

  if not problem.openings.is_empty() {
    rest = Problem { ..problem, openings: problem.openings[..problem.openings.size - 1] }
    has_work_of(rest, sealed, is_needed)
  }
}

proof fn has_only_its_jobs(problem: Problem, side: [Int], jobs: [Job]) {
  require heights.have_distinct_ids(problem.openings)
  require are_jobs_for(jobs, problem.around(side), problem.waiting)
  claim problem.repairs_in(ids_of(jobs)) == repairs_among(problem.around(side), problem.waiting)
  claim problem.jobs_in(ids_of(jobs)) == problem.around(side).size

  prove every opening in problem.openings {
    ids_of(jobs).has(opening.id) == (problem.is_passable(opening) and crosses(opening, side))
  }
}

// A repair costs `extra` more than any other job.
spec fn are_edges_for(edges: [Edge], openings: [Opening], waiting: Set<Int>, extra: Int) -> Bool {
  edges.size == openings.size and every at, opening in openings {
    edges[at].a == opening.compartment_a
      and edges[at].b == opening.compartment_b
      and edges[at].cost == if needs_yard(opening, waiting) { extra + 1 } else { 1 }
  }
}

proof fn cost_counts_work(
  edges: [Edge],
  openings: [Opening],
  waiting: Set<Int>,
  extra: Int,
  side: [Int],
) {
  require are_edges_for(edges, openings, waiting, extra)

  spec needed = openings.filter(opening => crosses(opening, side))
  claim cut.cost_of(edges, side) == extra * repairs_among(needed, waiting) + needed.size

  if not openings.is_empty() {
    last = openings.size - 1
    cost_counts_work(edges[..last], openings[..last], waiting, extra, side)
  }
}

// ## The plan for one leak

// The code tests a Set, and the lemmas test its list of keys.
proof fn around_a_set(problem: Problem, wet: Set<Int>, needed: [Opening]) {
  require identical(
    needed,
    problem.passable().filter(it => wet.has(it.compartment_a) != wet.has(it.compartment_b)),
  )
  claim identical(needed, problem.around(wet.keys()))

  prove every id: Int { wet.keys().has(id) == wet.has(id) }
}

spec fn Problem.is_cheapest_cut(
  self,
  from: Int,
  machinery: Set<Int>,
  edges: [Edge],
  side: [Int],
) -> Bool {
  Int.min_value() <= from <= Int.max_value()
    and @leak == from
    and @has_machinery(machinery)
    and are_edges_for(edges, @passable(), @waiting, @passable().size)
    and cut.is_cheapest(edges, from, machinery, side)
}

proof fn no_plan_beats_cut(
  problem: Problem,
  from: Int,
  machinery: Set<Int>,
  edges: [Edge],
  side: [Int],
  other: [Int],
) {
  require problem.is_cheapest_cut(from, machinery, edges, side), problem.is_solved_by(other)

  spec repairs = repairs_among(problem.around(side), problem.waiting)
  spec jobs = problem.around(side).size
  claim repairs <= problem.repairs_in(other)
  claim if repairs == problem.repairs_in(other) { jobs <= problem.jobs_in(other) }
  claim if repairs == problem.repairs_in(other) and jobs == problem.jobs_in(other) {
    every id in side { problem.floods_after(other, from, id) }
  }

  (wet, extra) = (problem.wet_after(other, from), problem.passable().size)
  wet_side_is_sealed(problem, other, from)
  prove cut.separates(wet, from, machinery)
  prove cut.is_as_good(edges, side, cut.Side { nodes: wet }.nodes)
  has_work_of(problem, other, opening => crosses(opening, wet))
  cost_counts_work(edges, problem.passable(), problem.waiting, extra, side)
  cost_counts_work(edges, problem.passable(), problem.waiting, extra, wet)
}

proof fn cheapest_cut_is_best(
  problem: Problem,
  from: Int,
  machinery: Set<Int>,
  edges: [Edge],
  side: [Int],
  jobs: [Job],
) {
  require problem.is_cheapest_cut(from, machinery, edges, side)
  require heights.have_distinct_ids(problem.openings)
  require are_jobs_for(jobs, problem.around(side), problem.waiting)

  spec sealed = ids_of(jobs)
  claim problem.is_solved_by(sealed)
  claim every to: Int { problem.floods_after(sealed, from, to) == side.has(to) }
  claim every other: [Int] {
    if problem.is_solved_by(other) { problem.is_as_good(jobs, other) }
  }

  prove every to: Int { side.has(to) or not problem.floods_after(sealed, from, to) } by {
    if not side.has(to) { sealed_side_holds(problem, sealed, side, from, to) }
  }

  // The plan ties with itself, so it lets all of its side flood.
  has_only_its_jobs(problem, side, jobs)
  no_plan_beats_cut(problem, from, machinery, edges, side, sealed)

  prove every other: [Int] {
    if problem.is_solved_by(other) { problem.is_as_good(jobs, other) }
  } by {
    if problem.is_solved_by(other) {
      no_plan_beats_cut(problem, from, machinery, edges, side, other)
    }
  }
}

// ## The plan for a leak anywhere

spec fn enters(opening: Opening, machinery: Set<Int>) -> Bool {
  opening.compartment_a != opening.compartment_b
    and (machinery.has(opening.compartment_a) or machinery.has(opening.compartment_b))
}

spec fn Problem.into_machinery(self, machinery: Set<Int>) -> [Opening] {
  @passable().filter(opening => enters(opening, machinery))
}

proof fn every_plan_seals_machinery(problem: Problem, machinery: Set<Int>, other: [Int]) {
  require problem.leak is none, problem.has_machinery(machinery), problem.is_solved_by(other)
  claim seals_all(other, problem.into_machinery(machinery))

  prove every opening in problem.passable() {
    other.has(opening.id) or not enters(opening, machinery)
  } by {
    if not other.has(opening.id) {
      unsealed_opening_floods(problem, other, opening.compartment_a, opening)
      unsealed_opening_floods(problem, other, opening.compartment_b, opening)
    }
  }
}

proof fn sealing_machinery_is_best(problem: Problem, machinery: Set<Int>, jobs: [Job]) {
  require problem.leak is none, problem.has_machinery(machinery)
  require are_jobs_for(jobs, problem.into_machinery(machinery), problem.waiting)
  claim problem.is_solved_by(ids_of(jobs))
  claim every other: [Int] {
    if problem.is_solved_by(other) { problem.is_as_good(jobs, other) }
  }

  prove every from: Int {
    every to in problem.compartments {
      if problem.is_at_stake(from, to) { not problem.floods_after(ids_of(jobs), from, to.id) }
    }
  } by {
    if problem.is_at_stake(from, to) {
      sealed_side_holds(problem, ids_of(jobs), [to.id], to.id, from)
    }
  }

  prove every other: [Int] {
    if problem.is_solved_by(other) { problem.is_as_good(jobs, other) }
  } by {
    if problem.is_solved_by(other) {
      every_plan_seals_machinery(problem, machinery, other)
      has_work_of(problem, other, opening => enters(opening, machinery))
    }
  }
}
