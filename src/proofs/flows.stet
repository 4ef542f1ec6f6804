// Why a cut that a flow fills is the cheapest.
part of cut

spec fn edges_of(pipes: [Pipe]) -> [Edge] { pipes.map(pipe => pipe.edge) }

spec fn Pipe.out_of_node(self, node: Int) -> Int {
  (if @edge.a == node { @flow } else { 0 }) - (if @edge.b == node { @flow } else { 0 })
}

spec fn Pipe.out_of_side(self, side: [Int]) -> Int {
  (if side.has(@edge.a) { @flow } else { 0 }) - (if side.has(@edge.b) { @flow } else { 0 })
}

spec fn outflow(pipes: [Pipe], node: Int) -> Int { pipes.sum(pipe => pipe.out_of_node(node)) }

spec fn flow_across(pipes: [Pipe], side: [Int]) -> Int { pipes.sum(pipe => pipe.out_of_side(side)) }

// No edge carries more than its cost, and nothing is gained or lost on the way.
spec fn is_flow(pipes: [Pipe], source: Int, sinks: Set<Int>) -> Bool {
  (every pipe in pipes { -pipe.edge.cost <= pipe.flow <= pipe.edge.cost }) and every node: Int {
    node == source or sinks.has(node) or outflow(pipes, node) == 0
  }
}

// Each edge that leaves the side carries all that it can out of it.
spec fn is_full_around(pipes: [Pipe], side: [Int]) -> Bool {
  every pipe in pipes { pipe.out_of_side(side) == pipe.edge.cost_across(side) }
}

spec fn Pipe.has_room(self, from: Int, to: Int) -> Bool {
  (@edge.a == from and @edge.b == to and @flow < @edge.cost)
    or (@edge.b == from and @edge.a == to and @flow > -@edge.cost)
}

// An earlier node could send more to each one but the source.
spec fn is_reached_by_room(pipes: [Pipe], source: Int, side: [Int]) -> Bool {
  every at, node in side {
    node == source or any earlier in 0..at {
      any pipe in pipes { pipe.has_room(side[earlier], node) }
    }
  }
}

// All that leaves the source crosses every cut.
proof fn same_across_any_cut(pipes: [Pipe], source: Int, sinks: Set<Int>, side: [Int]) {
  require is_flow(pipes, source, sinks), every node in side { not sinks.has(node) }
  claim flow_across(pipes, side) == if side.has(source) { outflow(pipes, source) } else { 0 }

  if side.last() is some(last) {
    rest = side[..side.size - 1]
    same_across_any_cut(pipes, source, sinks, rest)
    one_node_more(pipes, rest, last, side)
  }
}

proof fn one_node_more(pipes: [Pipe], rest: [Int], node: Int, side: [Int]) {
  require every other: Int { side.has(other) == (rest.has(other) or other == node) }
  claim flow_across(pipes, side)
    == flow_across(pipes, rest) + if rest.has(node) { 0 } else { outflow(pipes, node) }

  if not pipes.is_empty() { one_node_more(pipes[..pipes.size - 1], rest, node, side) }
}

proof fn no_more_than_cost(pipes: [Pipe], side: [Int]) {
  require every pipe in pipes { -pipe.edge.cost <= pipe.flow <= pipe.edge.cost }
  claim flow_across(pipes, side) <= cost_of(edges_of(pipes), side)
  claim (flow_across(pipes, side) == cost_of(edges_of(pipes), side)) == is_full_around(pipes, side)

  if not pipes.is_empty() { no_more_than_cost(pipes[..pipes.size - 1], side) }
}

// A way that has room can't cross a cut that's full.
proof fn room_stays_inside(pipes: [Pipe], source: Int, side: [Int], other: [Int], count: Int) {
  require is_reached_by_room(pipes, source, side), 0 <= count <= side.size
  require is_full_around(pipes, other), other.has(source)
  claim every at in 0..count { other.has(side[at]) }
  decreases count

  if count > 0 { room_stays_inside(pipes, source, side, other, count - 1) }
}

proof fn full_cut_is_best(pipes: [Pipe], source: Int, sinks: Set<Int>, side: [Int], other: [Int]) {
  require is_flow(pipes, source, sinks)
  require is_full_around(pipes, side), is_reached_by_room(pipes, source, side)
  require separates(side, source, sinks), separates(other, source, sinks)
  claim is_as_good(edges_of(pipes), side, other)

  // The same flow crosses both cuts.
  same_across_any_cut(pipes, source, sinks, side)
  same_across_any_cut(pipes, source, sinks, other)

  // It equals this one's cost, and is at most the other's.
  no_more_than_cost(pipes, side)
  no_more_than_cost(pipes, other)
  if is_full_around(pipes, other) { room_stays_inside(pipes, source, side, other, side.size) }
}
