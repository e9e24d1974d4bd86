// The first line of a file of heights, for the tests of other modules. It's spelled out here, and
// not taken from the code that they check.
pub const header = "marker,height,error_mm,status\n"
