// The values that the user is asked to type, and how they're read.
import ./grid { Square }
import ./network { Elevation, Height }
import ./survey { Accuracy, Distance, Millimeters, Survey }
import ./wording

const usual_mistake_mm = 50

pub type Question =
  | name(Square)
  | height(Square)
  | rise(Size)
  | length(Size)
  | mistake(Size)
  | scale
  | accuracy
  | book
  | heights_file

pub data Prompt { question: Question, typed: Text }

pub table BadAnswer | message: Str {
  height            | "Type meters with at most 4 decimals, from -100000 to 100000."
  distance          | "Type whole meters, from 1 to 40000000."
  accuracy          | "Type millimeters with at most 2 decimals, from 0.01 to 1000."
  mistake           | "Type whole millimeters, from -100000000 to 100000000."
}

pub fn Question.label(self, current: Survey) -> Text {
  match self {
    :name(square) => "New name for {current.markers[square].name}:"
    :height(square) => "Known height of {current.markers[square].name} in m (blank if unknown):"
    :rise(run) => "Rise of {wording.run_title(current, run)} in m (blank if unmeasured):"
    :length(run) => "Length of {wording.run_title(current, run)} in m (blank for the map's):"
    :mistake(run) =>
      "Mistake to try in {wording.run_title(current, run)}, in mm (blank for {usual_mistake_mm}):"
    :scale => "Side of a map square in m:"
    :accuracy => "Standard error of a 1 km run in mm:"
    :book => "Field book to read:"
    :heights_file => "Write the heights to:"
  }
}

// What the prompt starts with, so that Enter alone changes nothing.
pub fn Question.current_answer(self, current: Survey) -> Text {
  match self {
    :name(square) => current.markers[square].name
    :height(square) => current.markers[square].height.map(height => height.text()) else ""
    :rise(run) => current.runs[run].rise.map(rise => rise.text()) else ""
    :length(run) => current.runs[run].meters.map(meters => "{meters}") else ""
    :mistake(_) | :book | :heights_file => ""
    :scale => "{current.square_meters}"
    :accuracy => current.accuracy.text()
  }
}

// Returns none for a blank answer.
pub fn optional_height(typed: Str) -> Height? {
  if typed.is_blank() { return none }
  number = Elevation.read(typed.trim()) else fail BadAnswer.height
  some(Height.of(number) else fail BadAnswer.height)
}

pub fn distance(typed: Str) -> Distance {
  number = typed.trim().to_int() else fail BadAnswer.distance
  Distance.of(number) else fail BadAnswer.distance
}

pub fn accuracy(typed: Str) -> Accuracy {
  number = Millimeters.read(typed.trim()) else fail BadAnswer.accuracy
  Accuracy.of(number) else fail BadAnswer.accuracy
}

pub fn mistake(typed: Str) -> Height {
  mm = if typed.is_blank() {
    usual_mistake_mm
  } else {
    typed.trim().to_int() else fail BadAnswer.mistake
  }

  units = mm.checked_mul(10) else fail BadAnswer.mistake
  Height.of(Elevation.units(units)) else fail BadAnswer.mistake
}

test "a mistake is typed in millimeters" {
  expect mistake("-7") == -0.007 and mistake("") == 0.05
  expect mistake(each("0.5", "100000001", "{Int.max_value()}")) fails :mistake
}

test "a length and an accuracy have to be above zero" {
  expect distance("850") == 850 and accuracy("0.3") == 0.3
  expect distance(each("0", "-5", "1.5", "", "40000001")) fails :distance
  expect accuracy(each("0", "0.001", "", "1000.01")) fails :accuracy
}

test "a height is read exactly, or refused" {
  expect optional_height(" +1.5 ") == Height.units(15_000) and optional_height(" ") is none
  expect optional_height("-.0001") == Height.units(-1)
  expect optional_height(each("1,5", "1.00005", "100000.0001", "NaN", "9".repeat(30))) fails :height
}
