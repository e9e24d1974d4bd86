import ./surveys

fn first_runs(count: Size) -> Text {
  listed = any_of(surveys.path_with_mistake(9), List.filled_by(count, run => run))
  listed.replace(no_break_space, " ")
}

test first_runs {
  1 => "#1 A→B"
  2 => "#1 A→B or #2 B→C"
  6 => "#1 A→B, #2 B→C, #3 C→D, #4 D→E, #5 E→F or #6 F→G"
  7 => "#1 A→B, #2 B→C, #3 C→D, #4 D→E, #5 E→F, #6 F→G or 1 other"
  9 => "#1 A→B, #2 B→C, #3 C→D, #4 D→E, #5 E→F, #6 F→G or 3 others"
}

test "known heights count toward the six that are named, but leave room for the first run" {
  expect any_of(surveys.path_with_mistake(9), [], [0, 1, 2, 3, 4, 5, 6])
    .ends_with("E's known height, F's known height or 1 other")
  expect any_of(surveys.path_with_mistake(9), [0], [0, 1, 2, 3, 4, 5, 6])
    .ends_with("E's known height, #1{no_break_space}A→B or 2 others")
}

test signed_mm {
  1.26  => "+1.3"
  -1.26 => "-1.3"
  -0.04 => "0.0"
}

expect rise(0.5) == "+0.5000" and rise(-0.5) == "-0.5000" and rise(0) == "0.0000"
expect length(999) == "999 m" and length(1000) == "1.0 km" and length(12_340) == "12.3 km"
