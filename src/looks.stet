// How a run is drawn. Each look has its own line too, for screens and eyes without color.
import extra/tui { Color, Run, Style }
import ./checks { Checks, Grade }
import ./sketch { Line, Pen }

// These are in order of how much attention they need.
pub table Look | line: Line | color: Color {
  located      | :double    | :green
  caught       | :thick     | :yellow
  unchecked    | :dashed    | :red
}

pub fn Look.style(self) -> Style { Style { color: @color } }
pub fn Look.pen(self) -> Pen { Pen { line: @line, style: @style() } }

pub table of_grade(grade: Grade) -> Look {
  :unchecked => :unchecked
  :caught    => :caught
  :located   => :located
}

// Returns a look for each run.
pub fn of_plan(plan: Checks) -> List<Look> {
  List.filled_by(plan.net.links.size, run => of_grade(plan.grade(run)))
}

pub const in_plan: List<Look> = [:unchecked, :caught, :located]

// Shows each of these looks, with how many runs have it.
pub fn legend(shown: [Look], run_looks: [Look]) -> List<Run> {
  shown.map(look => Run {
    text: " {look.line.across()} {run_looks.count(other => other == look)} {look.name} ",
    style: look.style(),
  })
}
