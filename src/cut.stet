// The cheapest edges to cut, so that no way leads from a source to any of several sinks.
//
// No more can flow to the sinks than it costs to cut them off, if each edge carries at most its
// cost. So a flow that fills every edge of a cut shows that no cut is cheaper. The graph library
// finds such a flow, and this module checks it.
import graph

// It joins two nodes, in both directions. A node is any number.
pub data Edge { a: Int, b: Int, cost: u32 }

// Returns the nodes on the source's side of the cheapest cut. If cuts tie, it's the smallest side.
pub fn cheapest_side(edges: [Edge], source: Int, sinks: Set<Int>) -> Set<Int> {
  side_shown_by(largest_flow(edges, source, sinks), source, sinks)
    else panic("the library's flow is a largest one")
}

// `flow` goes from the edge's `a` to its `b`, and is negative if it goes the other way.
data Pipe { edge: Edge, flow: Int }

// ## Finding a flow

fn largest_flow(edges: [Edge], source: Int, sinks: Set<Int>) -> List<Pipe> {
  // The library numbers its nodes from 0, and takes one sink. So all of ours share a number.
  var numbers = Map<Int, Size>()
  for sink in sinks { numbers[sink] = 0 }
  numbers[source] = 1

  // It only tells which way a flow goes along a one-way arc, so each edge is two of those.
  var arcs = List<(Int, Int)>(), capacities = List<u32>()
  for edge in edges {
    for node in [edge.a, edge.b] {
      if not numbers.has(node) { numbers[node] = numbers.size + 1 }
    }

    (a, b) = (numbers[edge.a], numbers[edge.b])
    arcs.extend([(a, b), (b, a)])
    capacities.extend([edge.cost, edge.cost])
  }

  network = graph.Network.from_edges(numbers.size + 1, arcs) else panic("every node has a number")
  flows = network.max_flow(1, 0, capacities).edge_flows
  List.filled_by(edges.size, at => Pipe {
    edge: edges[at],
    flow: Int(flows[2 * at]) - Int(flows[2 * at + 1]),
  })
}

// ## Checking it

// Returns the nodes that the source could send more to, or none if this isn't a largest flow.
fn side_shown_by(pipes: [Pipe], source: Int, sinks: Set<Int>) -> Set<Int>? {
  if pipes.any(pipe => pipe.flow.abs() > pipe.edge.cost) { return none }
  for node, amount in outflows(pipes) {
    if amount != 0 and node != source and not sinks.has(node) { return none }
  }

  side = graph.reachable([source], node => pipes.filter_map(pipe => pipe.room_from(node)))
  if side.has_any(sinks) { none } else { side }
}

// How much more leaves each node than enters it.
fn outflows(pipes: [Pipe]) -> Map<Int, Int> {
  var amounts = Map<Int, Int>()
  for pipe in pipes {
    amounts.get_or_insert(pipe.edge.a, 0) += pipe.flow
    amounts.get_or_insert(pipe.edge.b, 0) -= pipe.flow
  }

  amounts
}

// Returns the pipe's other end, if it could carry more there from `node`.
fn Pipe.room_from(self, node: Int) -> Int? {
  if node == @edge.a and @flow < @edge.cost { return @edge.b }
  if node == @edge.b and @flow > -Int(@edge.cost) { return @edge.a }
  none
}
