import ./network { Height }
import ./surveys { street }

fn App.type_rise(edit self, run: Size, rise: Int) {
  @prompt = Prompt { question: :rise(run), typed: "{rise}" }
  @answer()
}

test "undo goes back 100 changes and no further, and redo brings them all back" {
  var state = App(street(2, [0], [(0, 1, 0)]), "town.json")
  for rise in 1..=103 { state.type_rise(0, rise) }

  for rise in reverse 3..103 {
    state.undo()
    expect state.survey.runs[0].rise == Height.units(rise * 10_000)
  }

  state.undo()
  expect state.notice == "There's nothing to undo." and state.survey.runs[0].rise == 3

  for _ in 0..100 { state.redo() }
  expect state.survey.runs[0].rise == 103
}

test "a change that's refused, or that changes nothing, isn't a step to undo or a reason to save" {
  var state = App(street(2, [0], [(0, 1, 0)]), "town.json")
  state.type_rise(0, 1)
  state.type_rise(0, 2)
  state.undo()
  revision = state.revision

  state.type_rise(0, 1)
  state.toggle_tool(:eraser)
  expect state.notice == Refusal.road_in_use.message and state.revision == revision

  state.redo()
  expect state.survey.runs[0].rise == 2
  for _ in 0..2 { state.undo() }
  expect state.survey.runs[0].rise == 0
}
