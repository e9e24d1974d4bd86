# Notes

## Rules that must always hold
1. A run that belongs to no loop, and to no path between known heights, is marked unchecked. No
   other run is.
2. Runs whose errors can't be told apart are blamed together. When one known height is the only
   mistake, and is well over its limit, it's named, together with every known height and run that
   can't be told from it.
3. Adjustment never changes a fixed height. Suspecting one changes neither it nor any adjusted height.
4. The adjusted heights are the best fit to the measurements, with short runs trusted more.
5. A suggested run does what it promises. While a road joins a tied marker to an untied one, page 2
   offers a run that ties something. A marker is tied if it's fixed, or planned runs join it to one
   that is.
6. Every run follows roads from one marker to another.
7. My work isn't lost. A change that I've seen is saved within half a second, or I'm told that the
   save failed, whatever I press next and however long that takes. Only a very slow disk can make
   that late. A file that can't be read, or that someone else has changed, is never overwritten. This
   doesn't cover edits, made while the program is closed, that leave a file of heights.
8. While a listed loop is over its limit, page 5 never shows heights without a warning.
9. A book goes in whole or not at all, and never changes a marker or a run that was already measured.
   Once it's read, each of its measurements is in a run of its own, between its markers, with exactly
   its rise. Reading it again at once changes nothing.
10. A file of heights is written whole or not at all, and has exactly the heights that page 5 shows
    at that time.
11. Enter on a mistake never takes me to something that it doesn't name.

## Other rules

### The survey
- The map is a grid of squares. Road squares are joined if they share a side, and a road can't be
  erased under a marker or a run.
- A new map has squares of 100 m, and a run of 1 km has a standard error of 2 mm. Both can be changed.
- A run ties only the markers at its ends, and not those that it passes. Its length is its length on
  the map, unless it's given one. Runs are numbered in order, so removing one renumbers those after it.
- Heights and rises have at most four decimals and are within 100 km of zero. A length is 1 m to
  40,000 km. Anything else is refused, and never rounded.
- Undo goes back 100 changes. A stroke of road counts as one, and so does adding a suggestion.

### Loops and blame
- Pages 1 and 2 grade the whole plan. The others go by the measured runs alone.
- The loops that are listed are an independent set of small ones. Every other is a combination of them.
- A mismatch counts as a mistake beyond 3.29 standard errors, which chance exceeds once in a thousand
  tests, in a network of any size.
- A loop that's over its limit blames nothing by itself. If nothing is blamed, page 5 warns of the loop.
- A blamed run stays in the adjustment until it's corrected or cleared, and a suspected known height
  until it's changed or freed. Page 5 warns of each, whichever marker is selected.
- A known height is a suspect just as a run is, if measured runs join it to another. Its mistake is
  the height entered, minus the height that the measured runs and the other known heights give it.
- Suspects that can't be told apart are one mistake, which names its known heights first. It names up
  to six suspects, always with its first run among them, and counts the rest. At most 10 mistakes are
  listed, and the page says if there are more.
- The grades suppose one mistake at a time. A small mistake in a located run may still be blamed on
  several, if they explain it almost equally well.
- Mistakes of one size are also blamed on any other suspects that could take their place together,
  as when two of four repeats disagree with the other two. Sizes are the same if chance explains
  their difference.

### Suggestions
- Up to 20 runs are suggested. Each is a repeat, a run to one of a marker's six nearest neighbors by
  road, or the one shortest way from any tied marker to any untied one. Two markers are suggested at
  most once, by any route that's shortest on the map, whatever lengths their runs are given. A
  suggestion that follows a run's whole route, in either direction, takes the given length of the
  lowest-numbered run on that route, or none if that has none. Those that tie markers come first,
  then those that check unchecked runs, and then the rest. Within each kind, they're ordered by gain
  for the length that they would have, which is the one that's shown.

### The screen
- Where runs share a road, the map shows the most urgent: blamed, then unchecked, caught, located and
  unmeasured. A run that's selected, suggested or being drawn highlights its road, and doesn't
  change that.
- Markers and the cursor are drawn over runs. If they cover the whole of a run, they take its color.
  On a screen without color, such a run shows only in the list and the legend. On pages 3 to 5, a
  suspected marker has the color of blame.
- The legend counts runs. Its counts and words are whole at 80 columns, for up to 20,000 of them.
  Where there isn't room, it drops its heading and closes up.
- The details have 8 rows even if they need fewer, or 9 with two warnings on page 5. On a short screen
  the list comes first, and keeps its heading and three rows, with the selected one in view. Only
  rule 8 comes before that: while a loop is over its limit, page 5 keeps its first warning whole.
- Selecting a mistake takes the cursor to its first marker, or else to its first run. Enter on a
  mistake opens page 1 on its first run, or else page 5 on its first marker. Enter on a loop opens
  page 1 on one of its runs that's under the cursor, or else on its first. The cursor goes to what's
  opened.

### Saving
- A failed save takes the whole title's place, and is tried again until it works. If the survey still
  can't be saved at the end, it's printed as JSON, and the program exits with 1.
- Only a change causes a save, so a file that's deleted or replaced after the last one isn't noticed.

### Field books and files of heights
- A typed path is taken from the folder that the program was started in, less any spaces around it,
  and `~` isn't expanded. Its prompt starts empty, and stays open after a bad path or a bad book.
- A book has to be an ordinary file, and is never written to. It may have CRLF and a byte order mark.
  Spaces around a field are ignored inside its quotes too. A quote in an unquoted field is a fault.
- A book's columns are named by its first line with anything in it. Every other such line has as many
  fields, and no column that's used may come twice. A book with no such line is refused as empty.
- Each `rise`, `back` and `fore` has the limits of a typed rise. So has a measurement's total, but
  not a sum along the way. A line's length may be 0. The rounded total has to be within the limits,
  even if the measurement is already there. A measurement has to end at another marker.
- A run that a book adds takes the lowest-numbered run's given length as it is at that point in the
  book, or none if that has none. Among equally short ways by road, it may take any.
- A reading ends with its three counts. One that changes nothing leaves the page, the selection, undo
  and redo alone.
- A book's lines are counted from 1, including empty ones. A fault in a whole measurement, such as
  its total, its end or the lack of a road, is on its last line. A row with a line break in a quoted
  field goes by its first line, unless a quote is at fault.
- If the path for the heights is a link, the file that it leads to is written. It can't lead to the
  survey's own file, even before that's saved.
- A file counts as one of heights if it's empty, or has just the first line and then lines of a name,
  two numbers or blanks, and a status. It may have gained CRLF or a byte order mark.
- A marker's name is written exactly, even if a spreadsheet would take it for a formula or a number.
