import random
import ./testing/model { Gap, LowHeight, Place, compartment_count, compartments_with, opening }

fn summary(plan: Plan) -> List<(Int, Text)> {
  plan.jobs.map(job => (job.opening_id, "{job.job.name}"))
}

test "any number of inspections is better than one repair" {
  doors = List.filled_by(50, id => opening(id, 1, 2, 100, :uninspected))
  plan = make(compartments_with(3, [2]), doors + [opening(50, 0, 1, 100)], Set(), 0, 100)
  expect plan.jobs.size == 50 and plan.jobs.all(job => job.job is :inspect)
}

test "one repair can protect two compartments, and the leak's own machinery is no threat" {
  openings = [opening(1, 1, 2, 100), opening(2, 1, 3, 100), opening(3, 0, 1, 100)]
  expect summary(make(compartments_with(4, [0, 2, 3]), openings, Set(), 0, 100)) == [(3, "repair")]
  expect make(compartments_with(4, [0]), openings, Set(), 0, 100).jobs.is_empty()
}

test "the lowest and highest water, and a vessel with nothing in it" {
  openings = [opening(1, 0, 1, 1_000_000), opening(2, 0, 1, -1_000_000)]
  (compartments, leak) = (compartments_with(2, [1]), each(none, 0))
  expect summary(make(compartments, openings, Set(), leak, -1_000_000)) == [(2, "repair")]
  expect summary(make(compartments, openings, Set(), leak, 1_000_000))
    == [(2, "repair"), (1, "repair")]
  expect make([], [], Set(), none, 0).jobs.is_empty()
}

fn expect_plan_of_model(
  count: Int,
  essential: [Int],
  openings: [Opening],
  waiting: Set<Int>,
  leak: Int?,
  water_mm: Height,
) {
  leaks: List<Int> = if leak is some(only) { [only] } else { List.filled_by(count, id => id) }
  best = model.best_plan(openings, waiting, leaks, Set.of(essential), water_mm)
  plan = make(compartments_with(count, essential), openings, waiting, leak, water_mm)
  expect summary(plan) == best.jobs
  expect plan.still_floods.map(all => all.map(it => it.compartment_id))
    == leak.map(_ => copy best.wet)
}

// Each gap comes with whether a repair of it is waiting.
type Gaps = List<(Gap, Bool)> where it.size <= 10

test "the plan is the best of all that would do" (
  gaps: Gaps,
  essential: List<Place>,
  leak: Place?,
  water_mm: LowHeight,
) {
  openings = model.openings_of(gaps.map(((gap, _)) => gap))
  var waiting = Set<Int>()
  for at, gap in gaps {
    if gap.1 { waiting.add(openings[at].id) }
  }

  expect_plan_of_model(
    compartment_count,
    essential.map(id => Int(id)),
    openings,
    waiting,
    leak,
    water_mm,
  )
}

// In these the machinery is far from the leak, so there are many places to stop the water.
test "the plan is the best on longer vessels" {
  var rng = random.new(each(0..60))
  openings = List.filled_by(12, id => {
    from = id % 6
    to = min(from + 1 + rng.below(4) / 3, 6)
    opening(id, from, to, rng.below(8), if rng.below(3) == 0 { :uninspected } else { :open })
  })

  expect_plan_of_model(7, [6], openings, Set.of([rng.below(12), rng.below(12)]), rng.below(2), 6)
}
