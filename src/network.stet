// A survey without its map: just what the arithmetic needs. Markers and runs are known by their
// positions in the lists.
//
// All markers of known height count as one *node*, the ground, since a height can be carried from
// any of them to any other without a run. A path between known heights is then just another loop.

// Meters, to a tenth of a millimeter.
pub type Elevation = Decimal(4)

// A height or a rise that the user gives. A sum of these is an Elevation.
pub type Height = Elevation where -100_000 <= it <= 100_000

pub type Meters = Int where it >= 1

// A run. `rise` is how much higher `to` is than `from`. An unused run, such as one that isn't
// measured yet, is ignored, and stays in the list so that the others keep their positions.
pub data Link { from: Size, to: Size, meters: Meters, rise: Height = 0, is_used: Bool = true }

// `known` has an item for each marker, which is its height if that's fixed.
pub data Network { known: List<Height?>, links: List<Link> }

// A run, walked in the direction that it was drawn or against it.
pub data Step { run: Size, is_forward: Bool }

pub const ground = 0

pub fn Network.node_count(self) -> Size { @known.size + 1 }

pub fn Network.node(self, marker: Size) -> Size {
  if @known[marker] is none { marker + 1 } else { ground }
}

pub fn Network.start_marker(self, step: Step) -> Size {
  if step.is_forward { @links[step.run].from } else { @links[step.run].to }
}

pub fn Network.end_marker(self, step: Step) -> Size {
  if step.is_forward { @links[step.run].to } else { @links[step.run].from }
}

pub fn Network.start_node(self, step: Step) -> Size { @node(@start_marker(step)) }
pub fn Network.end_node(self, step: Step) -> Size { @node(@end_marker(step)) }

// Returns the nodes at a run's start and end.
pub fn Network.ends(self, run: Size) -> (Size, Size) {
  (@node(@links[run].from), @node(@links[run].to))
}
