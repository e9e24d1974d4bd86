// Whatever could hold a mistake: a run's rise, or a marker's known height.
pub type Suspect = run(Size) | known_height(Size)

// Something for each suspect. `known_heights` has an item for every marker, fixed or not.
pub data BySuspect<T> { runs: List<T>, known_heights: List<T> }

pub fn BySuspect.at(self, suspect: Suspect) -> read T {
  match suspect {
    :run(run) => @runs[run]
    :known_height(marker) => @known_heights[marker]
  }
}

// Returns the suspects whose items pass the test, with the runs first.
pub fn BySuspect.suspects_where(self, is_wanted: fn(T) -> Bool) -> List<Suspect> {
  var found = List<Suspect>()
  for run, item in @runs {
    if is_wanted(item) { found.push(:run(run)) }
  }

  for marker, item in @known_heights {
    if is_wanted(item) { found.push(:known_height(marker)) }
  }

  found
}
