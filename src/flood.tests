import ./testing/model { Gap, Place, opening }

fn height_at(openings: [Opening], leak: Int, target: Int) -> Int? {
  (try spread(openings, leak).get(target)).height_mm
}

test "the highest opening sets a path's height, and the lowest path decides" {
  openings = [
    opening(1, 1, 4, 900),
    opening(2, 1, 2, 300),
    opening(3, 3, 2, 700),
    opening(4, 3, 4, 50),
  ]
  reach = copy spread(openings, 1)[4]
  expect reach.height_mm == 700
  expect reach.path.map(step => step.opening_id) == [2, 3, 4]
  expect height_at(openings, 4, 1) == 700
}

test "an uninspected door lets water through, and a watertight one doesn't" {
  expect height_at([opening(1, 1, 2, 150, :uninspected)], 1, 2) == 150
  expect height_at([opening(1, 1, 2, 150, :watertight)], 1, 2) is none
}

test "the lowest and highest heights, and no openings at all" {
  openings = [opening(1, 1, 2, -1_000_000), opening(2, 2, 3, 1_000_000)]
  expect height_at(openings, 1, 2) == -1_000_000
  expect height_at(openings, 1, 3) == 1_000_000
  expect spread([], 7).keys() == [7]
}

test "heights agree with raising the water bit by bit" (gaps: List<Gap>, leak: Place) {
  openings = model.openings_of(gaps)
  for target in 0..model.compartment_count {
    if target == leak { continue }
    expect height_at(openings, leak, target) == model.height_to_reach(openings, leak, target)
  }
}

test "no path enters a compartment twice" (gaps: List<Gap>, leak: Place) {
  for _, reach in spread(model.openings_of(gaps), leak) {
    entered = Set.of(reach.path.map(step => step.into_compartment_id))
    expect entered.size == reach.path.size and not entered.has(leak)
  }
}
