// Finds the suspects that could take the place of several mistakes at once. A known height counts
// here as a run to its marker from one more, whose height is zero.
//
// Suppose that two of a marker's four runs are 50 mm too high. If the marker were 50 mm higher,
// those would fit, and the other two would be wrong instead. So a run is a *rival* if raising some
// set of markers spoils it, and mends at least as many runs as it spoils.
//
// The best sets to raise are the minimum cuts between the mistakes' high ends and their low ends.
// After a maximum flow, some minimum cut parts two nodes unless there's room for more flow between
// them both ways.
import graph { Graph }
import ./network { Network }
import ./suspect { BySuspect, Suspect }

data Pipe { from: Size, to: Size, capacity: u32 = 1 }

// A suspect that's taken to be too high, or else too low.
pub data SignedSuspect { suspect: Suspect, is_high: Bool }

// Mistakes that could as well be elsewhere, and the other suspects that they could be in.
pub data Doubt { mistakes: List<Suspect>, rivals: List<Suspect> }

// `equal` has mistakes of one size. `set_aside` has the suspects of all the mistakes. The others
// are wrong anyway, so it costs nothing to spoil them.
pub fn Doubt.of(
  net: Network,
  group_of: BySuspect<Size?>,
  equal: [SignedSuspect],
  set_aside: [Suspect],
) -> Doubt {
  (source, sink) = (net.known.size + 1, net.known.size + 2)
  var pipes = List<Pipe>()
  for SignedSuspect { suspect, is_high } in equal {
    (from, to) = ends(net, suspect)
    pipes.push(Pipe { from: source, to: if is_high { to } else { from } })
    pipes.push(Pipe { from: if is_high { from } else { to }, to: sink })
  }

  // A mistake's own group is blamed with it anyway, so that's made too wide to cut.
  blamed_groups = set_aside.map(suspect => group_of.at(suspect))
  trusted = in_use(net).filter(suspect => not set_aside.has(suspect))
  for suspect in trusted {
    (from, to) = ends(net, suspect)
    capacity = u32(if blamed_groups.has(group_of.at(suspect)) { equal.size + 1 } else { 1 })
    pipes.push(Pipe { from, to, capacity })
    pipes.push(Pipe { from: to, to: from, capacity })
  }

  parts = uncut_parts(pipes, source, sink)
  Doubt {
    mistakes: equal.map(one => one.suspect).filter(suspect => is_cut(parts, ends(net, suspect))),
    rivals: trusted.filter(suspect => is_cut(parts, ends(net, suspect))),
  }
}

fn in_use(net: Network) -> List<Suspect> {
  is_used = BySuspect {
    runs: net.links.map(link => link.is_used),
    known_heights: net.known.map(height => height is not none),
  }

  is_used.suspects_where(used => used)
}

// Returns the nodes at a suspect's start and end. Node 0 is the marker at height zero, and each
// other marker has a node of its own, even if it's fixed.
fn ends(net: Network, suspect: Suspect) -> (Size, Size) {
  match suspect {
    :run(run) => (net.links[run].from + 1, net.links[run].to + 1)
    :known_height(marker) => (0, marker + 1)
  }
}

fn is_cut(parts: [u32], nodes: (Size, Size)) -> Bool { parts[nodes.0] != parts[nodes.1] }

// Returns a label for each node, which it shares with those that no minimum cut parts it from. The
// sink is the last node.
fn uncut_parts(pipes: [Pipe], source: Size, sink: Size) -> List<u32> {
  plumbing = graph.Network.from_edges(sink + 1, pipes.map(pipe => (pipe.from, pipe.to)))
    else panic("the sink is the last node")
  flows = plumbing.max_flow(source, sink, pipes.map(pipe => pipe.capacity)).edge_flows
  var room_to = List.filled(sink + 1, List<Int>())
  for i, pipe in pipes {
    if flows[i] < pipe.capacity { room_to[pipe.from].push(pipe.to) }
    if flows[i] > 0 { room_to[pipe.to].push(pipe.from) }
  }

  Graph.of_lists(room_to).strongly_connected_components().labels
}
