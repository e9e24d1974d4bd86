# Notes

## Open questions
- On a screen of 16 rows or fewer, the list's three rows can leave less room than some details had
  before, though the ticket also has details that fit look as they did. For now the list comes first.
  It makes no difference at 80 by 24 or more.

## Rules that must always hold
1. A run that belongs to no loop, and to no path between known heights, is marked unchecked. No
   other run is.
2. Runs whose errors can't be told apart are blamed together.
3. Adjustment never changes a fixed height.
4. The adjusted heights are the best fit to the measurements, with short runs trusted more.
5. A suggested run does what it promises.
6. Every run follows roads from one marker to another.
7. My work isn't lost: a file that can't be read, or that someone else has changed, is never
   overwritten, and I'm told when a save fails. This doesn't cover edits, made while the program is
   closed, that leave a file of heights.
8. When one known height is the only mistake, and is well over its limit, it's named, together with
   every known height and run that can't be told from it.
9. Suspecting a known height never changes it, or any adjusted height.
10. While a listed loop is over its limit, page 5 never shows heights without a warning.
11. Once a book is read, each of its measurements is in a run of its own, between its markers, with
    exactly its rise. Reading it again at once changes nothing.
12. Reading a book never changes a run that was already measured, or any marker.
13. A book goes in whole or not at all.
14. A file of heights has exactly the heights that page 5 shows when it's written.
15. A file of heights is written whole or not at all.
16. A change that I've seen is saved within half a second, or I'm told that the save failed, whatever
    I press next and however long that takes.
17. Enter on a mistake never takes me to something that it doesn't name.
18. While a road joins a tied marker to an untied one, page 2 offers a run that ties something. A
    marker is tied if it's fixed, or planned runs join it to one that is.

## Other rules
- The planner draws the map, on a grid of squares.
- A new map has squares of 100 m, and a run of 1 km has a standard error of 2 mm. Both can be changed.
- Road squares are joined if they share a side. A road can't be erased under a marker or a run.
- A run ties only the markers at its ends, and not those that it passes.
- A run's length is its length on the map, unless it's given one. Runs are numbered in order, so
  removing one renumbers those after it.
- Heights and rises have at most four decimals and are within 100 km of zero. A length is 1 m to
  40,000 km. Anything else is refused, and never rounded.
- Where runs share a road, the map shows the most urgent: blamed, then unchecked, caught, located and
  unmeasured. A run that's selected, suggested or being drawn highlights its road, and doesn't
  change that.
- Markers and the cursor are drawn over runs. If they cover the whole of a run, they take its color.
  On a screen without color, such a run shows only in the list and the legend.
- The legend's counts and words are whole at 80 columns, for up to 20,000 runs. Where there isn't
  room, it drops its heading and closes up.
- The details have 8 rows even if they need fewer, or 9 with two warnings on page 5, so long as the
  list keeps its heading and three rows, with the selected one in view.
- On a screen too short for both, rule 10 comes before the list's three rows: while a loop is over its
  limit, page 5 keeps its first warning whole.
- Pages 1 and 2 grade the whole plan. The others go by the measured runs alone.
- A marker has no height unless measured runs connect it to a known one.
- The loops that are listed are an independent set of small ones. Every other is a combination of them.
- A loop that's over its limit blames nothing by itself. It puts `3 Loops!` in the title, and if
  nothing is blamed, page 5 warns of it. A failed save's message still takes the whole title's place.
- A mismatch counts as a mistake beyond 3.29 standard errors, which chance exceeds once in a thousand
  tests. The limit is the same at every size, so a network with thousands of runs will raise a few
  false alarms.
- A blamed run stays in the adjustment until it's corrected or cleared, and a suspected known height
  until it's changed or freed. Page 5 warns of each, whichever marker is selected.
- A known height is a suspect just as a run is, if measured runs join it to another. Its mistake is
  the height entered, minus the height that the measured runs and the other known heights give it.
- Suspects that can't be told apart are one mistake, which names its known heights first. It names
  up to six suspects, and counts the rest. If it has runs, the first is always among those six.
- On pages 3 to 5, a suspected marker has the color of blame. The legend counts only runs.
- Selecting a mistake on page 4 takes the cursor to its first marker, or else to its first run. Enter
  opens page 1 on its first run, or else page 5 on its first marker, and takes the cursor there,
  wherever that was.
- Enter on page 3 opens page 1 on a run of the selected loop, and takes the cursor there. It's one
  that's under the cursor, or else the loop's first.
- The grades suppose one mistake at a time. A small mistake in a located run may still be blamed on
  several, if they explain it almost equally well.
- Mistakes of one size are also blamed on any other suspects that could take their place together,
  as when two of four repeats disagree with the other two. Sizes are the same if chance explains
  their difference.
- At most 10 mistakes are listed, and the page says if there are more.
- Up to 20 runs are suggested. Each is a repeat, a run to one of a marker's six nearest neighbors by
  road, or the one shortest way by road from any tied marker to any untied one, however long. Among
  equally short ways, that may be any. Those that tie markers to a known height come first, then
  those that check unchecked runs, and then the rest. Within each kind, they're ordered by gain for
  their length.
- Two markers are suggested at most once, by the route that's shortest on the map, whatever lengths
  their runs are given. A suggestion that follows a run's whole route, in either direction, takes the
  given length of the lowest-numbered run on that route, or none if that has none. It's shown and
  ranked by that length, and one `u` undoes adding it. A run that's drawn by hand takes no length.
- Undo goes back 100 changes, and a stroke of road counts as one.
- A failed save is tried again until it works. If the survey still can't be saved at the end, it's
  printed as JSON, and the program exits with 1.
- Only a change causes a save, so a file that's deleted or replaced after the last one isn't noticed.
- A book's path is taken from the folder that the program was started in, less any spaces around it,
  and `~` isn't expanded. It has to be an ordinary file, and is never written to.
- A book's columns are named by its first line with anything in it. Every other such line has as many
  fields, and no column that's used may come twice. A book with no such line is refused as empty.
- A book may have CRLF and a byte order mark. Spaces around a field are ignored inside its quotes
  too. A quote in an unquoted field is a fault.
- Each `rise`, `back` and `fore` has the limits of a typed rise. So has a measurement's total, but
  not a sum along the way. A line's length may be 0. The rounded total has to be within the limits,
  even if the measurement is already there. A measurement has to end at another marker.
- An added run takes the lowest-numbered run's length as it is at that point in the book. If that
  run has no given length, it gets none. Among equally short ways by road, it may take any.
- A reading ends with its three counts. One that changes nothing leaves the page, the selection, undo
  and redo alone.
- After a bad book, the prompt stays open. Lines are counted from 1, including empty ones. A fault in
  a whole measurement, such as its total, its end or the lack of a road, is on its last line. A row
  with a line break in a quoted field goes by its first line, unless a quote is at fault.
- The path for the heights is taken as a book's is, and its prompt starts empty. If it's a link, the
  file that it leads to is written. It can't lead to the survey's own file, even before that's saved.
- `w` replaces only a file that's empty or has nothing but heights: the first line, and then lines of
  a name, two numbers or blanks, and a status. It may have gained CRLF or a byte order mark. A file
  that this session wrote isn't replaced if someone has changed it since, however little.
- A marker's name is written exactly, even if a spreadsheet would take it for a formula or a number.
