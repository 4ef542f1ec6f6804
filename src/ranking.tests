import random
import ./testing/model { Gap, LowHeight, Place, compartment_count, compartments_with, opening }

fn summary(ranking: [Candidate]) -> List<(Int, Int, Int)> {
  ranking.map(
    candidate => (candidate.opening_id, candidate.gain.threats_removed, candidate.gain.rise_mm)
  )
}

test "cutting machinery off ranks first, and then the greatest rise" {
  // The leak is in 0. Machinery in 2 has two ways in, and that in 3 has one.
  openings = [
    opening(1, 0, 2, 900),
    opening(2, 0, 1, 300),
    opening(3, 1, 2, 100),
    opening(4, 0, 3, 2_000, :uninspected),
    opening(5, 0, 3, 50, :watertight),
  ]
  expect summary(rank(compartments_with(4, [2, 3]), openings, 0, none))
    == [(4, 1, 0), (3, 0, 600), (2, 0, 600), (1, 0, 0)]
}

test "sealing one of two holes at the same height gains nothing" {
  openings = [opening(1, 0, 1, 500), opening(2, 1, 0, 500)]
  expect summary(rank(compartments_with(2, [1]), openings, 0, none)) == [(1, 0, 0), (2, 0, 0)]
}

test "with no leak named, a leak anywhere counts" {
  openings = [opening(1, 0, 1, 500), opening(2, 1, 2, 700)]
  expect summary(rank(compartments_with(3, [2]), openings, none, none)) == [(2, 2, 0), (1, 1, 0)]
  expect summary(rank(compartments_with(3, [2]), openings, 2, none)) == [(1, 0, 0), (2, 0, 0)]
  expect rank([], [], none, none).is_empty()
}

test "lifting a threat above the water removes it, and one that's already above counts for nothing" {
  compartments = compartments_with(3, [1, 2])
  openings = [opening(1, 0, 1, 200), opening(2, 0, 1, 800), opening(3, 0, 2, 9_000)]
  expect summary(rank(compartments, openings, 0, 800)) == [(1, 0, 600), (2, 0, 0), (3, 0, 0)]
  expect summary(rank(compartments, openings, 0, 799)) == [(1, 1, 0), (2, 0, 0), (3, 0, 0)]
  expect summary(rank(compartments, openings, 0, 199)) == [(1, 0, 0), (2, 0, 0), (3, 0, 0)]
}

fn expect_gains_of_model(
  count: Int,
  essential: [Int],
  openings: [Opening],
  leak: Int?,
  water_mm: Height?,
) {
  leaks: List<Int> = if leak is some(only) { [only] } else { List.filled_by(count, id => id) }
  for candidate in rank(compartments_with(count, essential), openings, leak, water_mm) {
    expect (candidate.gain.threats_removed, candidate.gain.rise_mm)
      == model.gain_from_sealing(openings, candidate.opening_id, leaks, Set.of(essential), water_mm)
  }
}

test "gains agree with sealing each opening and flooding again" (
  gaps: List<Gap>,
  essential: List<Place>,
  leak: Place?,
  water_mm: LowHeight?,
) {
  expect_gains_of_model(
    compartment_count,
    essential.map(id => Int(id)),
    model.openings_of(gaps),
    leak,
    water_mm,
  )
}

// Generated vessels are small and dense. These have long paths, and parts that nothing joins.
test "gains agree with the model on larger, sparser vessels" {
  var rng = random.new(each(0..20))
  openings =
    List.filled_by(18, id => opening(id, rng.below(14), rng.below(14), rng.below(12) * 100 - 300))
  expect_gains_of_model(
    14,
    List.filled_by(4, _ => rng.below(14)),
    openings,
    each(none, 0),
    each(none, 400),
  )
}
