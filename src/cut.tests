fn edge(a: Int, b: Int, cost: u32) -> Edge { Edge { a, b, cost } }

fn side_of(edges: [Edge], source: Int, sinks: [Int]) -> List<Int> {
  cheapest_side(edges, source, Set.of(sinks)).keys().sorted()
}

test "the cheapest cut wins, and then the one that's nearest the source" {
  expect side_of([edge(1, 2, 5), edge(3, 2, 4), edge(3, 4, 4)], 1, [4]) == [1, 2]
  expect side_of([edge(1, 2, 5), edge(2, 3, 3), edge(2, 4, 3)], 1, [3, 4]) == [1]
}

test "with no way to a sink, nothing is cut" {
  expect side_of([edge(1, 2, 5), edge(3, 4, 5)], 1, [4]) == [1, 2]
  expect side_of([edge(1, 2, 5)], 1, []) == [1, 2]
  expect side_of([], 1, [2]) == [1]
}

test "the check refuses a flow that's too small, overfills an edge or doesn't add up" {
  (first, second, is_largest) = each((2, -2, true), (1, -1, false), (3, -3, false), (3, -2, false))
  pipes = [Pipe { edge: edge(1, 2, 3), flow: first }, Pipe { edge: edge(3, 2, 2), flow: second }]
  expect (side_shown_by(pipes, 1, Set.of([3])) is not none) == is_largest
}

const node_count = 6
type Node = Int where 0 <= it < node_count
type LowCost = u32 where 1 <= it <= 4

test "it agrees with trying every side" (drawn: List<(Node, Node, LowCost)>, picks: List<Node>) {
  edges = drawn.map(((a, b, cost)) => edge(a, b, cost))
  sinks = picks.map(node => Int(node)).filter(node => node != 0)
  nodes = List.filled_by(node_count, node => node)
  sides = List
    .filled_by(1 << node_count, bits => nodes.filter(node => (bits >> node) & 1 == 1))
    .filter(side => side.has(0) and not sinks.any(sink => side.has(sink)))
  best = sides.min_by(
    side => (
      edges.sum(it => if side.has(it.a) != side.has(it.b) { Int(it.cost) } else { 0 }),
      side.size,
    )
  )
  expect best == side_of(edges, 0, sinks)
}
