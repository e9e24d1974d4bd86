// Least squares on a network, in which a run's weight is one over its length.
//
// The nodes are eliminated one at a time, those with the fewest neighbors first, which keeps a
// large network sparse. Each node's best height is then a weighted mean over its remaining
// neighbors. Variances are in meters: the length of a single run that would be as good.
import ./network { Network, ground }

// `shares` has the part of `weight` that ties the node to each neighbor. They add up to 1.
data Eliminated { node: Size, weight: F64, shares: List<(Size, F64)> }

// The last node of each connected part isn't eliminated, and is held at 0. That's the ground, in
// the part that has it.
pub type Solver { node_count: Size, order: List<Eliminated> }

pub fn Solver.of(net: Network) -> Solver {
  var weights = List.filled(net.node_count(), Map<Size, F64>())
  for run, link in net.links {
    (from, to) = net.ends(run)
    if not link.is_used or from == to { continue }
    weights[from].get_or_insert(to, 0.0) += 1.0 / F64(link.meters)
    weights[to].get_or_insert(from, 0.0) += 1.0 / F64(link.meters)
  }

  var order = List<Eliminated>(), by_degree = Heap<(Size, Size)>()
  for node, neighbors in weights { by_degree.push((neighbors.size, node), (a, b) => a < b) }
  while by_degree.pop((a, b) => a < b) is some((degree, node)) {
    // An entry is out of date if the node's neighbors have changed since it was pushed.
    if node == ground or degree == 0 or degree != weights[node].size { continue }
    eliminated = eliminate(edit weights, node)
    for (neighbor, _) in eliminated.shares {
      by_degree.push((weights[neighbor].size, neighbor), (a, b) => a < b)
    }

    order.push(eliminated)
  }

  Solver { node_count: net.node_count(), order }
}

// Replaces a node by direct ties between its neighbors.
fn eliminate(edit weights: [Map<Size, F64>], node: Size) -> Eliminated {
  ties = replace(edit weights[node], Map())
  weight = ties.values().sum()
  shares = ties.map((neighbor, tie) => (neighbor, tie / weight))
  for (a, share_a) in shares {
    _ = weights[a].swap_remove(node)
    for (b, share_b) in shares {
      if a != b {
        weights[a].get_or_insert(b, 0.0) += weight * (share_a * share_b)
      }
    }
  }

  Eliminated { node, weight, shares }
}

// Solves the normal equations. `pulls` is their right-hand side, by node.
pub fn Solver.solve(self, take pulls: List<F64>) -> List<F64> {
  for each_node in @order {
    for (neighbor, share) in each_node.shares { pulls[neighbor] += share * pulls[each_node.node] }
  }

  var values = List.filled(@node_count, 0.0)
  for _, Eliminated { node, weight, shares } in reverse @order {
    values[node] =
      pulls[node] / weight + shares.sum(((neighbor, share)) => share * values[neighbor])
  }

  values
}

// Returns the variance of each weighted sum of adjusted heights. A sum has (node, factor) pairs,
// whose nodes are in the ground's part.
pub fn Solver.variances_of_sums(self, sums: [List<(Size, F64)>]) -> List<F64> {
  var positions = List<Size?>()
  positions.grow_to(@node_count, none)
  for position, eliminated in @order { positions[eliminated.node] = position }

  // A sum is passed down as in `solve`, but only through the few nodes that it reaches. That leaves
  // all of the factors at 0 for the next one.
  var factors = List.filled(@order.size, 0.0), reached = Heap<Size>(), found = List<F64>()
  for terms in sums {
    var variance = 0.0
    pass_down(terms, 1.0, positions, edit factors, edit reached)
    while reached.pop((a, b) => a < b) is some(position) {
      factor = replace(edit factors[position], 0.0)
      variance += factor * factor / @order[position].weight
      pass_down(@order[position].shares, factor, positions, edit factors, edit reached)
    }

    found.push(variance)
  }

  found
}

fn pass_down(
  shares: [(Size, F64)],
  factor: F64,
  positions: [Size?],
  edit factors: [F64],
  edit reached: Heap<Size>,
) {
  for (node, share) in shares {
    position = positions[node] else continue
    before = replace(edit factors[position], factors[position] + share * factor)
    if before == 0.0 and factors[position] != 0.0 { reached.push(position, (a, b) => a < b) }
  }
}

// The variances of adjusted differences in height.
pub type Variances {
  pub readonly from_ground: List<F64>,  // by node. It means nothing in a part without the ground.
  to_neighbor: List<Map<Size, F64>>,
}

// The nodes have to be the same, or be the ends of a used run.
pub fn Variances.between(self, a: Size, b: Size) -> F64 {
  if a == b { 0.0 } else { @to_neighbor[a][b] }
}

// This works with differences throughout. Subtracting the variances of two heights instead would
// lose a short run's precision in a large network.
pub fn Solver.variances(self) -> Variances {
  var found = Variances {
    from_ground: List.filled(@node_count, 0.0),
    to_neighbor: List.filled(@node_count, Map()),
  }

  for _, Eliminated { node, weight, shares } in reverse @order {
    means = shares.map(((a, _)) => shares.sum(((b, share)) => share * found.between(a, b)))
    var own = 1.0 / weight
    for i, (_, share) in shares { own -= share * means[i] / 2.0 }

    found.from_ground[node] = own + shares.sum(((other, share)) => share * found.from_ground[other])
    for i, (neighbor, _) in shares {
      found.to_neighbor[node][neighbor] = own + means[i]
      found.to_neighbor[neighbor][node] = own + means[i]
    }
  }

  found
}
