// The values that the user is asked to type, and how they're read.
import ./grid { Square }
import ./network { Elevation, Height }
import ./survey { Survey }

pub type Question = name(Square) | height(Square)

pub data Prompt { question: Question, typed: Text }

pub table BadAnswer | message: Str {
  height            | "Type meters with at most 4 decimals, from -100000 to 100000."
}

pub fn Question.wording(self, current: Survey) -> Text {
  match self {
    :name(square) => "New name for {current.markers[square].name}:"
    :height(square) => "Known height of {current.markers[square].name} in m (blank if unknown):"
  }
}

// What the prompt starts with, so that Enter alone changes nothing.
pub fn Question.current_answer(self, current: Survey) -> Text {
  match self {
    :name(square) => current.markers[square].name
    :height(square) => current.markers[square].height.map(height => height.text()) else ""
  }
}

// Returns none for a blank answer.
pub fn optional_height(typed: Str) -> Height? {
  if typed.is_blank() { return none }
  number = Elevation.read(typed.trim()) else fail BadAnswer.height
  some(Height.of(number) else fail BadAnswer.height)
}

test "a height is read exactly, or refused" {
  expect optional_height(" +1.5 ") == Height.units(15_000) and optional_height(" ") is none
  expect optional_height("-.0001") == Height.units(-1)
  expect optional_height(each("1,5", "1.00005", "100000.0001", "NaN", "9".repeat(30))) fails :height
}
