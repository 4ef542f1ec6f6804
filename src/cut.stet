// The cheapest edges to cut, so that no way leads from a source to any of several sinks.
//
// No more can flow to the sinks than it costs to cut them off, if each edge carries at most its
// cost. So a flow that fills every edge of a cut shows that no cut is cheaper. The graph library
// finds such a flow, and this module checks it.
part proofs/flows

import graph

// It joins two nodes, in both directions. A node is any number.
pub data Edge { a: Int, b: Int, cost: u32 }

// ## What the cheapest cut is
// A cut is given by the nodes on the source's side of it.

pub spec fn separates(side: [Int], source: Int, sinks: Set<Int>) -> Bool {
  side.has(source) and every node in side { not sinks.has(node) }
}

pub spec fn Edge.cost_across(self, side: [Int]) -> Int {
  if side.has(@a) != side.has(@b) { @cost } else { 0 }
}

pub spec fn cost_of(edges: [Edge], side: [Int]) -> Int { edges.sum(edge => edge.cost_across(side)) }

// It's cheaper than the other side, or as cheap and inside it.
pub spec fn is_as_good(edges: [Edge], side: [Int], other: [Int]) -> Bool {
  cost_of(edges, side) < cost_of(edges, other)
    or (cost_of(edges, side) == cost_of(edges, other) and every node in side { other.has(node) })
}

// Unlike a plain list in an `every`, this can be of any size.
pub spec data Side { nodes: List<Int> }

pub spec fn is_cheapest(edges: [Edge], source: Int, sinks: Set<Int>, side: [Int]) -> Bool {
  separates(side, source, sinks) and every other: Side {
    if separates(other.nodes, source, sinks) { is_as_good(edges, side, other.nodes) }
  }
}

// Returns the nodes on the source's side of the cheapest cut. If cuts tie, it's the smallest side.
pub fn cheapest_side(edges: [Edge], source: Int, sinks: Set<Int>) -> Set<Int> {
  claim is_cheapest(edges, source, sinks, result.keys())

  side_shown_by(largest_flow(edges, source, sinks), source, sinks)
    else panic("the library's flow is a largest one")
}

// `flow` goes from the edge's `a` to its `b`, and is negative if it goes the other way.
data Pipe { edge: Edge, flow: Int }

// ## Finding a flow

fn largest_flow(edges: [Edge], source: Int, sinks: Set<Int>) -> List<Pipe> {
  claim identical(edges_of(result), edges)

  // The library numbers its nodes from 0, and takes one sink. So all of ours share a number.
  var numbers = Map<Int, Size>()
  for sink in sinks { numbers[sink] = 0 }
  numbers[source] = 1

  // It only tells which way a flow goes along a one-way arc, so each edge is two of those.
  var arcs = List<(Int, Int)>(), capacities = List<u32>()
  for edge in edges {
    for node in [edge.a, edge.b] {
      if not numbers.has(node) { numbers[node] = numbers.size + 1 }
    }

    (a, b) = (numbers[edge.a], numbers[edge.b])
    arcs.extend([(a, b), (b, a)])
    capacities.extend([edge.cost, edge.cost])
  }

  network = graph.Network.from_edges(numbers.size + 1, arcs) else panic("every node has a number")
  flows = network.max_flow(1, 0, capacities).edge_flows
  List.filled_by(edges.size, at => Pipe {
    edge: edges[at],
    flow: Int(flows[2 * at]) - Int(flows[2 * at + 1]),
  })
}

// ## Checking it

// Returns the nodes that the source could send more to, or none if this isn't a largest flow.
fn side_shown_by(pipes: [Pipe], source: Int, sinks: Set<Int>) -> Set<Int>? {
  claim if result is some(side) { is_cheapest(edges_of(pipes), source, sinks, side.keys()) }

  if pipes.any(pipe => pipe.flow.abs() > pipe.edge.cost) { return none }
  for node, amount in outflows(pipes) {
    if amount != 0 and node != source and not sinks.has(node) { return none }
  }

  side = graph.reachable([source], node => pipes.filter_map(pipe => pipe.room_from(node)))
  if side.has_any(sinks) { return none }

  prove is_flow(pipes, source, sinks)
  prove every pipe in pipes {
    (if side.has(pipe.edge.a) and pipe.room_from(pipe.edge.a) is some(next) { side.has(next) })
      and if side.has(pipe.edge.b) and pipe.room_from(pipe.edge.b) is some(next) { side.has(next) }
  }

  prove is_full_around(pipes, side.keys())
  prove is_reached_by_room(pipes, source, side.keys())
  prove every other: Side {
    if separates(other.nodes, source, sinks) {
      is_as_good(edges_of(pipes), side.keys(), other.nodes)
    }
  } by {
    full_cut_is_best(pipes, source, sinks, side.keys(), other.nodes)
  }

  side
}

// How much more leaves each node than enters it.
fn outflows(pipes: [Pipe]) -> Map<Int, Int> {
  claim every node: Int { (result.get(node) else 0) == outflow(pipes, node) }

  var amounts = Map<Int, Int>()
  for at, pipe in pipes {
    invariant every node: Int { (amounts.get(node) else 0) == outflow(pipes[..at], node) }

    amounts.get_or_insert(pipe.edge.a, 0) += pipe.flow
    amounts.get_or_insert(pipe.edge.b, 0) -= pipe.flow
  }

  amounts
}

// Returns the pipe's other end, if it could carry more there from `node`.
fn Pipe.room_from(self, node: Int) -> Int? {
  if node == @edge.a and @flow < @edge.cost { return @edge.b }
  if node == @edge.b and @flow > -Int(@edge.cost) { return @edge.a }
  none
}
