// Why `Layout.exposure` counts each threat once, at the height of the link that joins its two ends.
part of ranking

// One call of `exposure`. Its methods say how things stand after the first `done` links.
spec data Pass { layout: Layout, sealed: Int? }

spec fn Pass.size(self) -> Int { @layout.pools.size }

// The first position in the pool that `position` is in.
spec fn Pass.pool_of(self, done: Int, position: Int) -> Int {
  decreases done

  link = @layout.links.get(done - 1) else return position
  pool = @pool_of(done - 1, position)
  (a, b) = (@pool_of(done - 1, link.a), @pool_of(done - 1, link.b))
  if @sealed != link.opening_id and (pool == a or pool == b) { min(a, b) } else { pool }
}

// Whether the link at `at` joins two pools.
spec fn Pass.joins(self, at: Int) -> Bool {
  link = @layout.links.get(at) else return false
  @sealed != link.opening_id and @pool_of(at, link.a) != @pool_of(at, link.b)
}

spec fn Pass.lists_joins(self, done: Int, opening_ids: [Int]) -> Bool {
  every at in 0..done {
    if @joins(at) { opening_ids.has(@layout.links[at].opening_id) }
  }
}

// The height of the link that put two positions in one pool.
spec fn Pass.joined_at(self, done: Int, i: Int, j: Int) -> Int {
  claim min_height <= result <= dry
  claim (result < dry) == (@pool_of(done, i) == @pool_of(done, j))
  decreases done

  link = @layout.links.get(done - 1) else return if i == j { min_height } else { dry }
  before = @joined_at(done - 1, i, j)
  if before == dry and @pool_of(done, i) == @pool_of(done, j) { link.height_mm } else { before }
}

// ## What's in each pool

spec fn Pass.leaks_from(self, done: Int, pool: Int, position: Int) -> Int {
  own = @layout.pools.get(position) else return 0
  if @pool_of(done, position) == pool { own.leaks } else { 0 }
}

spec fn Pass.machinery_from(self, done: Int, pool: Int, position: Int) -> Int {
  own = @layout.pools.get(position) else return 0
  if @pool_of(done, position) == pool { own.machinery } else { 0 }
}

spec fn Pass.leaks_in(self, done: Int, pool: Int) -> Int {
  range_list(0, @size()).sum(position => @leaks_from(done, pool, position))
}

spec fn Pass.machinery_in(self, done: Int, pool: Int) -> Int {
  range_list(0, @size()).sum(position => @machinery_from(done, pool, position))
}

// `pools` has the totals of each pool, at its first position.
spec fn Pass.has_totals(self, done: Int, pools: [Pool]) -> Bool {
  pools.size == @size() and every pool in 0..pools.size {
    if @pool_of(done, pool) == pool {
      pools[pool].leaks == @leaks_in(done, pool)
        and pools[pool].machinery == @machinery_in(done, pool)
    }
  }
}

// ## The threats, pair by pair

// This is 1 if a leak at `i` reaches machinery at `j`, and otherwise 0.
spec fn Pass.threat(self, done: Int, i: Int, j: Int) -> Int {
  from = @layout.pools.get(i) else return 0
  to = @layout.pools.get(j) else return 0
  if i != j and @joined_at(done, i, j) < dry { from.leaks * to.machinery } else { 0 }
}

spec fn Pass.threat_height(self, done: Int, i: Int, j: Int) -> Int {
  @joined_at(done, i, j) * @threat(done, i, j)
}

spec fn Pass.threats(self, done: Int) -> Int { pairs.sum(@size(), (i, j) => @threat(done, i, j)) }

spec fn Pass.total_height(self, done: Int) -> Int {
  pairs.sum(@size(), (i, j) => @threat_height(done, i, j))
}

// This is 1 if joining the pools `a` and `b` lets a leak at `i` reach machinery at `j`.
spec fn Pass.between(self, done: Int, a: Int, b: Int, i: Int, j: Int) -> Int {
  @leaks_from(done, a, i) * @machinery_from(done, b, j)
    + @leaks_from(done, b, i) * @machinery_from(done, a, j)
}

// ## The loop's steps

proof fn before_any_link(pass: Pass) {
  claim pass.has_totals(0, pass.layout.pools)
  claim pass.threats(0) == 0 and pass.total_height(0) == 0

  pairs.all_zero(pass.size(), (i, j) => pass.threat(0, i, j))
  pairs.all_zero(pass.size(), (i, j) => pass.threat_height(0, i, j))
  prove every pool, own in pass.layout.pools {
    pass.leaks_in(0, pool) == own.leaks and pass.machinery_in(0, pool) == own.machinery
  } by {
    pairs.only_one(pass.size(), position => pass.leaks_from(0, pool, position), pool)
    pairs.only_one(pass.size(), position => pass.machinery_from(0, pool, position), pool)
  }
}

proof fn idle_link(pass: Pass, at: Int, pools: [Pool]) {
  require 0 <= at < pass.layout.links.size, pass.has_totals(at, pools)
  claim if not pass.joins(at) {
    pass.has_totals(at + 1, pools)
      and pass.threats(at + 1) == pass.threats(at)
      and pass.total_height(at + 1) == pass.total_height(at)
  }

  if pass.joins(at) { return }
  prove every position in 0..pass.size() {
    pass.pool_of(at + 1, position) == pass.pool_of(at, position)
  }

  pairs.same(pass.size(), (i, j) => pass.threat(at + 1, i, j), (i, j) => pass.threat(at, i, j))
  pairs.same(
    pass.size(),
    (i, j) => pass.threat_height(at + 1, i, j),
    (i, j) => pass.threat_height(at, i, j),
  )
}

proof fn joining_link(pass: Pass, at: Int, earlier: [Pool], pools: [Pool]) {
  require pass.joins(at), pass.has_totals(at, earlier)

  spec link = pass.layout.links[at]
  spec a = pass.pool_of(at, link.a)
  spec b = pass.pool_of(at, link.b)

  require 0 <= a < pools.size, 0 <= b < pools.size, pools.size == earlier.size
  require every pool in 0..pools.size { pool == min(a, b) or pools[pool] == earlier[pool] }
  require pools[min(a, b)].leaks == earlier[a].leaks + earlier[b].leaks
  require pools[min(a, b)].machinery == earlier[a].machinery + earlier[b].machinery

  spec added = earlier[a].leaks * earlier[b].machinery + earlier[b].leaks * earlier[a].machinery
  claim pass.has_totals(at + 1, pools)
  claim pass.threats(at + 1) == pass.threats(at) + added
  claim pass.total_height(at + 1) == pass.total_height(at) + added * link.height_mm

  // So `earlier` has the totals of both pools.
  pool_is_its_own(pass, at, link.a)
  pool_is_its_own(pass, at, link.b)

  pools_multiply(pass, at, a, b)
  joining_adds_threats(pass, at, a, b, link.height_mm)
  prove every pool in 0..pools.size {
    if pass.pool_of(at + 1, pool) == pool {
      pools[pool].leaks == pass.leaks_in(at + 1, pool)
        and pools[pool].machinery == pass.machinery_in(at + 1, pool)
    }
  } by {
    joining_adds_totals(pass, at, pool)
  }
}

proof fn pool_is_its_own(pass: Pass, done: Int, position: Int) {
  claim pass.pool_of(done, pass.pool_of(done, position)) == pass.pool_of(done, position)
  decreases done

  if pass.layout.links.get(done - 1) is some(link) {
    pool_is_its_own(pass, done - 1, position)
    pool_is_its_own(pass, done - 1, link.a)
    pool_is_its_own(pass, done - 1, link.b)
  }
}

proof fn pools_multiply(pass: Pass, done: Int, a: Int, b: Int) {
  claim pairs.sum(pass.size(), (i, j) => pass.between(done, a, b, i, j))
    == pass.leaks_in(done, a) * pass.machinery_in(done, b)
      + pass.leaks_in(done, b) * pass.machinery_in(done, a)

  pairs.product(pass.size(), i => pass.leaks_from(done, a, i), j => pass.machinery_from(done, b, j))
  pairs.product(pass.size(), i => pass.leaks_from(done, b, i), j => pass.machinery_from(done, a, j))
  pairs.add(
    pass.size(),
    (i, j) => pass.between(done, a, b, i, j),
    (i, j) => pass.leaks_from(done, a, i) * pass.machinery_from(done, b, j),
    (i, j) => pass.leaks_from(done, b, i) * pass.machinery_from(done, a, j),
  )
}

proof fn joining_adds_threats(pass: Pass, at: Int, a: Int, b: Int, height: Int) {
  require pass.joins(at)

  spec link = pass.layout.links[at]

  require a == pass.pool_of(at, link.a), b == pass.pool_of(at, link.b), height == link.height_mm

  spec added = pairs.sum(pass.size(), (i, j) => pass.between(at, a, b, i, j))
  claim pass.threats(at + 1) == pass.threats(at) + added
  claim pass.total_height(at + 1) == pass.total_height(at) + height * added

  pairs.add(
    pass.size(),
    (i, j) => pass.threat(at + 1, i, j),
    (i, j) => pass.threat(at, i, j),
    (i, j) => pass.between(at, a, b, i, j),
  )
  pairs.scale(pass.size(), (i, j) => pass.between(at, a, b, i, j), height)
  pairs.add(
    pass.size(),
    (i, j) => pass.threat_height(at + 1, i, j),
    (i, j) => pass.threat_height(at, i, j),
    (i, j) => height * pass.between(at, a, b, i, j),
  )
}

proof fn joining_adds_totals(pass: Pass, at: Int, pool: Int) {
  require pass.joins(at)

  spec a = pass.pool_of(at, pass.layout.links[at].a)
  spec b = pass.pool_of(at, pass.layout.links[at].b)
  claim if pool == min(a, b) {
    pass.leaks_in(at + 1, pool) == pass.leaks_in(at, a) + pass.leaks_in(at, b)
      and pass.machinery_in(at + 1, pool) == pass.machinery_in(at, a) + pass.machinery_in(at, b)
  }

  claim if pool != a and pool != b {
    pass.leaks_in(at + 1, pool) == pass.leaks_in(at, pool)
      and pass.machinery_in(at + 1, pool) == pass.machinery_in(at, pool)
  }
}
