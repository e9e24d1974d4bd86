// Shortest paths along runs.
import ./network { Network, Step }

// The steps that leave each node. Runs are added one at a time, as the search for loops needs.
pub type Exits { by_node: List<List<Step>> }

pub fn Exits.new(net: Network) -> Exits { Exits { by_node: List.filled(net.node_count(), []) } }

pub fn Exits.add(edit self, net: Network, run: Size) {
  (from, to) = net.ends(run)
  @by_node[from].push(Step { run, is_forward: true })
  @by_node[to].push(Step { run, is_forward: false })
}

// How a search reached a node. There's no `step` to the node that it started from.
pub data Arrival { node: Size, meters: Int, step: Step? }

fn is_nearer(a: Arrival, b: Arrival) -> Bool { a.meters < b.meters }

// Dijkstra's search, which stops at the goal if there is one. The result is nearest first.
fn Exits.search(self, net: Network, start: Size, goal: Size?) -> Map<Size, Arrival> {
  var reached = Map<Size, Arrival>(), frontier = Heap<Arrival>()
  frontier.push(Arrival { node: start, meters: 0, step: none }, is_nearer)
  while frontier.pop(is_nearer) is some(arrival) {
    if reached.has(arrival.node) { continue }
    reached[arrival.node] = arrival
    if goal == arrival.node { break }

    for step in @by_node[arrival.node] {
      node = net.end_node(step)
      if reached.has(node) { continue }
      meters = arrival.meters + net.links[step.run].meters
      frontier.push(Arrival { node, meters, step }, is_nearer)
    }
  }

  reached
}

// Returns the steps of a shortest path, or none if the nodes aren't connected.
pub fn Exits.shortest_path(self, net: Network, from: Size, to: Size) -> List<Step>? {
  reached = @search(net, from, to)
  var path = List<Step>(), node = to
  while (try reached.get(node)).step is some(step) {
    path.push(step)
    node = net.start_node(step)
  }

  path.reversed()
}

// A tree of shortest paths for each connected part of the network. The part that has the known
// heights has the ground as its root.
pub data Forest {
  arrivals: Map<Size, Arrival>,  // by node, with each node after its parent
  roots: List<Size>,             // by node
}

pub fn Forest.of(net: Network) -> Forest {
  var exits = Exits(net)
  for run, link in net.links {
    if link.is_used { exits.add(net, run) }
  }

  var forest = Forest { arrivals: Map(), roots: List.filled(net.node_count(), 0) }
  for root in 0..net.node_count() {
    if forest.arrivals.has(root) { continue }
    for node, arrival in exits.search(net, root, none) {
      forest.arrivals[node] = arrival
      forest.roots[node] = root
    }
  }

  forest
}

// Returns the runs on the way through the forest between two nodes that have the same root.
pub fn Forest.runs_between(self, net: Network, from: Size, to: Size) -> List<Size> {
  var runs = List<Size>(), a = from, b = to
  while a != b {
    // The further node can't be an ancestor of the other, so it's the one to climb from.
    if @arrivals[a].meters < @arrivals[b].meters { swap(edit a, edit b) }
    step = @arrivals[a].step else panic("the nodes have the same root")
    runs.push(step.run)
    a = net.start_node(step)
  }

  runs
}
