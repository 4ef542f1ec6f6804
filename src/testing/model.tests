// A slow, plain model that's written from SPEC.md and README.md, and small vessels to try it on. It
// calls nothing of the code's.
import ../survey { Compartment, Condition, Height, Opening }

// With so few compartments and heights, generated vessels are full of loops and ties.
pub const compartment_count = 6
pub type Place = Int where 0 <= it < compartment_count
pub type LowHeight = Int where -2 <= it <= 5

pub data Gap { a: Place, b: Place, height: LowHeight, condition: Condition }

pub fn compartments_with(count: Int, essential: [Int]) -> List<Compartment> {
  List.filled_by(count, id => Compartment {
    id,
    name: "compartment {id}",
    essential_machinery: if essential.has(id) { "pump" } else { none },
  })
}

pub fn opening(
  id: Int,
  a: Int,
  b: Int,
  height_mm: Height,
  condition: Condition = :open,
) -> Opening {
  Opening { id, name: "opening {id}", compartment_a: a, compartment_b: b, height_mm, condition }
}

pub fn openings_of(gaps: [Gap]) -> List<Opening> {
  List.filled_by(gaps.size, at => {
    gap = gaps[at]
    opening(100 + at, gap.a, gap.b, gap.height, gap.condition)
  })
}

// The compartments that are wet while the water stands at `level`.
pub fn wet_at(openings: [Opening], leak: Int, level: Int) -> Set<Int> {
  under_water = openings.filter(gap => gap.condition != :watertight and gap.height_mm <= level)
  var wet = Set<Int>(), size_before = 0
  wet.add(leak)
  while wet.size > size_before {
    size_before = wet.size
    for gap in under_water {
      if wet.has(gap.compartment_a) { wet.add(gap.compartment_b) }
      if wet.has(gap.compartment_b) { wet.add(gap.compartment_a) }
    }
  }

  wet
}

// Raises the water from one opening's height to the next, until `target` is wet.
pub fn height_to_reach(openings: [Opening], leak: Int, target: Int) -> Int? {
  for level in Set.of(openings.map(gap => Int(gap.height_mm))).keys().sorted() {
    if wet_at(openings, leak, level).has(target) { return level }
  }

  none
}

fn is_above(height_mm: Int, water_mm: Int?) -> Bool {
  water_mm is some(water) and height_mm > water
}

// Returns how many pairs of a leak and machinery are parted, and how far the rest's heights rise.
// A pair doesn't count while it floods above the water height.
pub fn gain_from_sealing(
  openings: [Opening],
  sealed: Int,
  leaks: [Int],
  essential: Set<Int>,
  water_mm: Int?,
) -> (Int, Int) {
  repaired = openings.filter(gap => gap.id != sealed)
  var parted = 0, rise = 0
  for leak in leaks {
    for target in essential {
      if target == leak { continue }
      before = height_to_reach(openings, leak, target) else continue
      if is_above(before, water_mm) { continue }
      if height_to_reach(repaired, leak, target) is some(after) and not is_above(after, water_mm) {
        rise += after - before
      } else {
        parted += 1
      }
    }
  }

  (parted, rise)
}

// `jobs` has each opening's id and its job, and `wet` the other compartments that still flood.
pub data Plan { jobs: List<(Int, Text)>, wet: List<Int> }

fn job_for(gap: Opening, waiting: Set<Int>) -> Text {
  if waiting.has(gap.id) {
    "verify"
  } else if gap.condition == :uninspected {
    "inspect"
  } else {
    "repair"
  }
}

fn bulkhead_of(gap: Opening) -> (Int, Int) {
  (min(gap.compartment_a, gap.compartment_b), max(gap.compartment_a, gap.compartment_b))
}

// Tries sealing every set of bulkheads up to the water height, so there mustn't be many. Sealing
// only some of one bulkhead's openings would stop nothing.
pub fn best_plan(
  openings: [Opening],
  waiting: Set<Int>,
  leaks: [Int],
  essential: Set<Int>,
  water_mm: Int,
) -> Plan {
  choices = openings
    .filter(gap => gap.condition != :watertight and gap.height_mm <= water_mm)
    .sorted_by(gap => (gap.height_mm, gap.id))
  var plans = List<Plan>()
  bulkheads = Set.of(choices.map(gap => bulkhead_of(gap))).keys()
  for bits in 0..1 << bulkheads.size {
    var sealed = Set<(Int, Int)>()
    for at, bulkhead in bulkheads {
      if (bits >> at) & 1 == 1 { sealed.add(bulkhead) }
    }

    left = choices.filter(gap => not sealed.has(bulkhead_of(gap)))
    jobs = choices
      .filter(gap => sealed.has(bulkhead_of(gap)))
      .map(gap => (gap.id, job_for(gap, waiting)))
    wet = leaks.flat_map(leak => wet_at(left, leak, water_mm).keys().filter(id => id != leak))
    if not wet.any(id => essential.has(id)) { plans.push(Plan { jobs, wet: wet.sorted() }) }
  }

  plans.sort_by(
    plan => (plan.jobs.count(((_, job)) => job == "repair"), plan.jobs.size, plan.wet.size)
  )
  copy plans[0]
}
