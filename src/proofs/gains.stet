// Why a pass's totals are those of the flood heights, and their differences are the gains.
part of ranking

// ## A layout stands for a survey

spec fn stands_for(link: Link, compartments: [Compartment], opening: Opening) -> Bool {
  opening.condition is not :watertight
    and link.opening_id == opening.id
    and link.height_mm == opening.height_mm
    and link.a < compartments.size
    and link.b < compartments.size
    and compartments[link.a].id == opening.compartment_a
    and compartments[link.b].id == opening.compartment_b
}

spec fn Layout.has_pools(self, compartments: [Compartment], leak: Int?) -> Bool {
  @pools.size == compartments.size and every at, compartment in compartments {
    @pools[at].leaks == (if leak is none or leak == compartment.id { 1 } else { 0 })
      and @pools[at].machinery == if compartment.essential_machinery is none { 0 } else { 1 }
  }
}

spec fn Layout.has_links(self, compartments: [Compartment], openings: [Opening]) -> Bool {
  (every link in @links {
    any opening in openings { stands_for(link, compartments, opening) }
  })
    and every opening in openings {
      opening.condition is :watertight
        or any link in @links { stands_for(link, compartments, opening) }
    }
}

spec fn Layout.is_rising(self) -> Bool {
  every j in 0..@links.size {
    every i in 0..j { @links[i].height_mm <= @links[j].height_mm }
  }
}

spec fn Layout.describes(
  self,
  compartments: [Compartment],
  openings: [Opening],
  leak: Int?,
) -> Bool {
  @has_pools(compartments, leak) and @has_links(compartments, openings) and @is_rising()
}

spec fn position_of(compartments: [Compartment], id: Int) -> Int {
  compartments.find_where(compartment => compartment.id == id) else -1
}

spec fn has_distinct_ids(compartments: [Compartment]) -> Bool {
  every at, compartment in compartments { position_of(compartments, compartment.id) == at }
}

proof fn compartments_differ(compartments: [Compartment]) {
  require every at in 1..compartments.size { compartments[at - 1].id < compartments[at].id }
  claim has_distinct_ids(compartments)
}

// ## Two compartments are joined at the flood height between them

proof fn joined_below(pass: Pass, done: Int, at: Int, i: Int, j: Int) {
  require pass.layout.is_rising(), 0 <= done <= at < pass.layout.links.size
  claim pass.joined_at(done, i, j) == dry
    or pass.joined_at(done, i, j) <= pass.layout.links[at].height_mm
  decreases done

  if done > 0 { joined_below(pass, done - 1, at, i, j) }
}

// The water gets through a link as soon as it's at that link's height, and at one of its ends.
proof fn link_is_followed(pass: Pass, done: Int, at: Int, from: Int) {
  require pass.layout.is_rising(), 0 <= at < done <= pass.layout.links.size

  spec link = pass.layout.links[at]

  require pass.sealed != link.opening_id

  claim pass.pool_of(done, link.a) == pass.pool_of(done, link.b)
  claim max(pass.joined_at(done, from, link.a), link.height_mm)
    == max(pass.joined_at(done, from, link.b), link.height_mm)

  decreases done

  if done > at + 1 {
    link_is_followed(pass, done - 1, at, from)
  } else {
    // The links rise, so an end that the water had already reached is no higher than this link.
    joined_below(pass, at, at, from, link.a)
    joined_below(pass, at, at, from, link.b)
  }
}

proof fn joined_no_lower(
  pass: Pass,
  compartments: [Compartment],
  openings: [Opening],
  done: Int,
  i: Int,
  j: Int,
) {
  require pass.layout.has_links(compartments, openings), pass.layout.is_rising()
  require 0 <= done <= pass.layout.links.size,
    0 <= i < compartments.size,
    0 <= j < compartments.size

  spec rest = without(openings, pass.sealed)
  claim height_between(rest, compartments[i].id, compartments[j].id) <= pass.joined_at(done, i, j)

  decreases done

  if done == 0 { return }
  at = done - 1
  link = pass.layout.links[at]
  joined_no_lower(pass, compartments, openings, at, i, j)
  if pass.joined_at(done, i, j) == pass.joined_at(at, i, j) { return }

  (near, far) = if pass.pool_of(at, i) == pass.pool_of(at, link.a) {
    (link.a, link.b)
  } else {
    (link.b, link.a)
  }

  if openings.first_where(opening => stands_for(link, compartments, opening)) is some(opening) {
    heights.no_higher_than_opening(rest, opening)
  }

  joined_no_lower(pass, compartments, openings, at, i, near)
  joined_no_lower(pass, compartments, openings, at, far, j)
  joined_below(pass, at, at, i, near)
  joined_below(pass, at, at, far, j)
  heights.no_higher_than_via(rest, compartments[i].id, compartments[near].id, compartments[j].id)
  heights.no_higher_than_via(rest, compartments[near].id, compartments[far].id, compartments[j].id)
}

proof fn joined_at_flood_height(
  pass: Pass,
  compartments: [Compartment],
  openings: [Opening],
  i: Int,
  j: Int,
) {
  require pass.layout.has_links(compartments, openings), pass.layout.is_rising()
  require has_distinct_ids(compartments), 0 <= i < compartments.size, 0 <= j < compartments.size

  spec rest = without(openings, pass.sealed)
  spec done = pass.layout.links.size
  claim pass.joined_at(done, i, j) == height_between(rest, compartments[i].id, compartments[j].id)

  joined_no_lower(pass, compartments, openings, done, i, j)
  prove pass.joined_at(done, i, i) == min_height
  prove every opening in rest {
    heights.holds_back(
      opening,
      pass.joined_at(done, i, position_of(compartments, opening.compartment_a)),
      pass.joined_at(done, i, position_of(compartments, opening.compartment_b)),
    )
  } by {
    if pass.layout.links.find_where(link => stands_for(link, compartments, opening)) is some(at) {
      link_is_followed(pass, done, at, i)
    }
  }

  heights.no_lower_than_levels(
    rest,
    id => pass.joined_at(done, i, position_of(compartments, id)),
    compartments[i].id,
    compartments[j].id,
  )
}

// ## The gain is the difference between two passes

spec fn Layout.measures(self, sealed: Int, gain: Gain) -> Bool {
  (before, after) = (Pass { layout: self, sealed: none }, Pass { layout: self, sealed })
  removed = before.threats(@links.size) - after.threats(@links.size)
  rise = after.total_height(@links.size) - before.total_height(@links.size)
  if removed > 0 {
    gain.threats_removed == removed and gain.rise_mm == 0
  } else {
    gain.threats_removed == 0 and gain.rise_mm == rise
  }
}

// Sealing an opening that joins no pools leaves every pool as it was.
proof fn same_pools(before: Pass, after: Pass, joined_by: [Int], done: Int, i: Int, j: Int) {
  require before.layout == after.layout,
    before.sealed is none,
    0 <= done <= before.layout.links.size
  require before.lists_joins(before.layout.links.size, joined_by)
  require after.sealed is some(id) and not joined_by.has(id)
  claim after.pool_of(done, i) == before.pool_of(done, i)
  claim after.pool_of(done, j) == before.pool_of(done, j)
  claim after.joined_at(done, i, j) == before.joined_at(done, i, j)
  decreases done

  if before.layout.links.get(done - 1) is some(link) {
    same_pools(before, after, joined_by, done - 1, i, j)
    same_pools(before, after, joined_by, done - 1, link.a, link.b)
  }
}

proof fn idle_opening_gains_nothing(layout: Layout, joined_by: [Int], sealed: Int) {
  spec before = Pass { layout, sealed: none }
  spec after = Pass { layout, sealed }
  spec done = layout.links.size

  require before.lists_joins(done, joined_by), not joined_by.has(sealed)

  claim layout.measures(sealed, Gain {})

  prove every i in 0..before.size() {
    every j in 0..before.size() { after.joined_at(done, i, j) == before.joined_at(done, i, j) }
  } by {
    same_pools(before, after, joined_by, done, i, j)
  }

  pairs.same(before.size(), (i, j) => after.threat(done, i, j), (i, j) => before.threat(done, i, j))
  pairs.same(
    before.size(),
    (i, j) => after.threat_height(done, i, j),
    (i, j) => before.threat_height(done, i, j),
  )
}

// One repair of one survey, with its layout.
spec data Trial {
  layout: Layout,
  compartments: List<Compartment>,
  openings: List<Opening>,
  leak: Int?,
  water_mm: Height?,
  sealed: Int,
}

spec fn Trial.under_water(self) -> [Opening] { under_water(@openings, @water_mm) }

spec fn Trial.is_sound(self) -> Bool {
  @layout.describes(@compartments, @under_water(), @leak)
    and has_distinct_ids(@compartments)
    and heights.have_distinct_ids(@under_water())
}

spec fn Trial.size(self) -> Int { @compartments.size }
spec fn Trial.done(self) -> Int { @layout.links.size }
spec fn Trial.before(self) -> Pass { Pass { layout: @layout, sealed: none } }
spec fn Trial.after(self) -> Pass { Pass { layout: @layout, sealed: @sealed } }

spec fn Trial.removed(self, i: Int, j: Int) -> Int {
  from = @compartments.get(i) else return 0
  to = @compartments.get(j) else return 0
  if is_removed(@openings, @leak, @water_mm, @sealed, from, to) { 1 } else { 0 }
}

spec fn Trial.rise(self, i: Int, j: Int) -> Int {
  from = @compartments.get(i) else return 0
  to = @compartments.get(j) else return 0
  rise(@openings, @leak, @water_mm, @sealed, from, to)
}

spec fn Trial.pair_adds_up(self, i: Int, j: Int) -> Bool {
  @before().threat(@done(), i, j) == @after().threat(@done(), i, j) + @removed(i, j)
    and if @removed(i, j) == 0 {
      @after().threat_height(@done(), i, j) == @before().threat_height(@done(), i, j) + @rise(i, j)
    }
}

// The layout only has the openings under water, and they give each pair the same gain.
proof fn pair_under_water(trial: Trial, i: Int, j: Int) {
  require 0 <= i < trial.size(), 0 <= j < trial.size()

  spec from = trial.compartments[i]
  spec to = trial.compartments[j]
  spec before = height_between(trial.under_water(), from.id, to.id)
  spec after = height_between(without(trial.under_water(), trial.sealed), from.id, to.id)
  spec counts = is_at_stake(trial.leak, from, to)
  claim trial.removed(i, j) == if counts and before < dry and after == dry { 1 } else { 0 }
  claim trial.rise(i, j) == if counts and after < dry { after - before } else { 0 }

  // The openings above the water can be left out both before the repair and after it.
  rest = without(trial.openings, trial.sealed)
  heights.sealing_under_water(trial.openings, trial.water_mm, trial.sealed)
  heights.only_under_water_counts(trial.openings, trial.water_mm, from.id, to.id)
  heights.only_under_water_counts(rest, trial.water_mm, from.id, to.id)
  heights.sealing_never_lowers(trial.openings, trial.sealed, from.id, to.id)
}

proof fn one_pair(trial: Trial, i: Int, j: Int) {
  require trial.is_sound(), 0 <= i < trial.size(), 0 <= j < trial.size()
  claim trial.pair_adds_up(i, j)

  prove identical(without(trial.under_water(), none), trial.under_water())

  pair_under_water(trial, i, j)
  joined_at_flood_height(trial.before(), trial.compartments, trial.under_water(), i, j)
  joined_at_flood_height(trial.after(), trial.compartments, trial.under_water(), i, j)
  (from, to) = (trial.compartments[i].id, trial.compartments[j].id)
  heights.sealing_never_lowers(trial.under_water(), trial.sealed, from, to)
}

proof fn all_pairs(trial: Trial, gain: Gain) {
  require trial.is_sound(), trial.layout.measures(trial.sealed, gain)
  claim gain.threats_removed == pairs.sum(trial.size(), (i, j) => trial.removed(i, j))
  claim gain.rise_mm == pairs.sum(trial.size(), (i, j) => trial.rise(i, j))

  (size, done, before, after) = (trial.size(), trial.done(), trial.before(), trial.after())
  prove every i in 0..size {
    every j in 0..size { trial.pair_adds_up(i, j) }
  } by {
    one_pair(trial, i, j)
  }

  pairs.add(
    size,
    (i, j) => before.threat(done, i, j),
    (i, j) => after.threat(done, i, j),
    (i, j) => trial.removed(i, j),
  )
  pairs.positive_if_any(size, (i, j) => trial.removed(i, j))
  if pairs.sum(size, (i, j) => trial.removed(i, j)) == 0 {
    pairs.add(
      size,
      (i, j) => after.threat_height(done, i, j),
      (i, j) => before.threat_height(done, i, j),
      (i, j) => trial.rise(i, j),
    )
  } else {
    no_rise_if_removed(trial)
  }
}

proof fn no_rise_if_removed(trial: Trial) {
  require trial.is_sound(), pairs.sum(trial.size(), (i, j) => trial.removed(i, j)) != 0
  claim pairs.sum(trial.size(), (i, j) => trial.rise(i, j)) == 0

  all = range_list(0, trial.size())
  if all.first_where(i => any j in all { trial.removed(i, j) != 0 }) is some(x)
      and all.first_where(j => trial.removed(x, j) != 0) is some(y) {
    prove every i in all {
      every j in all { trial.rise(i, j) == 0 }
    } by {
      pair_under_water(trial, x, y)
      pair_under_water(trial, i, j)
      heights.cut_raises_nothing(
        trial.under_water(),
        trial.sealed,
        trial.compartments[x].id,
        trial.compartments[y].id,
        trial.compartments[i].id,
        trial.compartments[j].id,
      )
    }
  } else {
    pairs.all_zero(trial.size(), (i, j) => trial.removed(i, j))
  }
}

proof fn measure_is_gain(trial: Trial, gain: Gain) {
  require trial.is_sound(), trial.layout.measures(trial.sealed, gain)
  claim is_gain(trial.compartments, trial.openings, trial.leak, trial.water_mm, trial.sealed, gain)

  all_pairs(trial, gain)
  (openings, leak, water_mm, sealed) = (trial.openings, trial.leak, trial.water_mm, trial.sealed)
  pairs.by_items(
    trial.compartments,
    (i, j) => trial.removed(i, j),
    (from, to) => if is_removed(openings, leak, water_mm, sealed, from, to) { 1 } else { 0 },
  )
  pairs.by_items(
    trial.compartments,
    (i, j) => trial.rise(i, j),
    (from, to) => rise(openings, leak, water_mm, sealed, from, to),
  )
}
