// Finds the runs that could take the place of several mistakes at once. Known heights count as
// runs here.
//
// Suppose that two of a marker's four runs are 50 mm too high. If the marker were 50 mm higher,
// those would fit, and the other two would be wrong instead. So a run is a *rival* if raising some
// set of markers spoils it, and mends at least as many runs as it spoils.
//
// The best sets to raise are the minimum cuts between the mistakes' high ends and their low ends.
// After a maximum flow, some minimum cut parts two nodes unless there's room for more flow between
// them both ways.
import graph { Graph }
import ./network { Network, Step }

data Pipe { from: Size, to: Size, capacity: u32 = 1 }

// Mistakes that could as well be elsewhere, and the other runs that they could be in.
pub data Doubt { mistakes: List<Size>, rivals: List<Size> }

// `equal` has mistakes of one size, each walked the way that makes it too high. `set_aside` has the
// runs of all the mistakes. The others are wrong anyway, so it costs nothing to spoil them.
pub fn Doubt.of(net: Network, group_of: [Size?], equal: [Step], set_aside: [Size]) -> Doubt {
  (source, sink) = (net.node_count(), net.node_count() + 1)
  var pipes = List<Pipe>()
  for step in equal {
    pipes.push(Pipe { from: source, to: net.end_node(step) })
    pipes.push(Pipe { from: net.start_node(step), to: sink })
  }

  // A mistake's own group is blamed with it anyway, so that's made too wide to cut.
  blamed_groups = set_aside.map(run => group_of[run])
  trusted = List
    .filled_by(net.links.size, run => Size(run))
    .filter(run => net.links[run].is_used and not set_aside.has(run))
  for run in trusted {
    (from, to) = net.ends(run)
    capacity = u32(if blamed_groups.has(group_of[run]) { equal.size + 1 } else { 1 })
    pipes.push(Pipe { from, to, capacity })
    pipes.push(Pipe { from: to, to: from, capacity })
  }

  parts = uncut_parts(pipes, source, sink)
  Doubt {
    mistakes: equal.map(step => step.run).filter(run => is_cut(parts, net.ends(run))),
    rivals: trusted.filter(run => is_cut(parts, net.ends(run))),
  }
}

fn is_cut(parts: [u32], ends: (Size, Size)) -> Bool { parts[ends.0] != parts[ends.1] }

// Returns a label for each node, which it shares with those that no minimum cut parts it from. The
// sink is the last node.
fn uncut_parts(pipes: [Pipe], source: Size, sink: Size) -> List<u32> {
  plumbing = graph.Network.from_edges(sink + 1, pipes.map(pipe => (pipe.from, pipe.to)))
    else panic("the sink is the last node")
  flows = plumbing.max_flow(source, sink, pipes.map(pipe => pipe.capacity)).edge_flows
  var room_to = List.filled(sink + 1, List<Int>())
  for i, pipe in pipes {
    if flows[i] < pipe.capacity { room_to[pipe.from].push(pipe.to) }
    if flows[i] > 0 { room_to[pipe.to].push(pipe.from) }
  }

  Graph.of_lists(room_to).strongly_connected_components().labels
}
