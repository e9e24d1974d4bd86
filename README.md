# Height Survey Loops

Height Survey Loops is a full-screen terminal program for people who plan and check a survey of
heights. Before the field work, it shows which mistakes the plan would catch, which it could locate
and which would slip through. Afterward, it looks for mistakes in the measurements, and works out the
height of each marker.

- A **marker** is a point on the ground whose height you want. A few are **fixed**, which means that
  their heights are already known.
- A **run** is one trip along the roads from one marker to another, to measure the difference in
  their heights.
- A run's **rise** is that difference, in meters. For the run A→B, it's B's height minus A's, so it's
  negative downhill.
- A **loop** is a chain of runs that comes back to its start, so its rises should add up to zero. A
  chain from one known height to another counts too, since its total is also known. What's left over
  is the loop's **mismatch**, and the most that chance explains is its **limit**.

A mistake in a run only shows as a mismatch in the loops that pass through it. The small mismatches
that every survey has are shared out among the runs, which is called **adjusting** the heights. That's
done by least squares, with each run weighted by one over its length, so short runs are trusted more.

## An example
This finds the mistake in a sample town, corrects it and writes the heights. Use a terminal of 80 by
24 or more, and start in the project's folder.

    stet build
    tmp/main --sample town.json

The program opens on page 1, with the map on the left and the runs on the right. It makes town.json,
and saves the survey there as you work.

1. Press `3` to see the loops. Two are marked with `!`, because they're over their limits.
2. Press `4` to see what's to blame. It says "The rise of #4 B→E is about 48.9 mm too high."
3. Press Enter to go to that run, and Enter again to change its rise. Suppose that you've measured it
   again. Press Ctrl-U to clear the old rise, type `-5.2651` and press Enter. In the title,
   `3 Loops!` and `4 Blame!` lose their `!`, because no mistake shows now.
4. Press `5` to see the heights, each with its standard error, which says how far off it's likely to be.
5. Press `w`, type `heights.csv` and press Enter. It says "Wrote 11 heights."
6. Press `q` to quit.

Now heights.csv has this in it:

    marker,height,error_mm,status
    A,112.4800,,fixed
    B,110.1630,1.1,adjusted
    C,115.8043,1.4,adjusted
    D,106.3756,1.1,adjusted
    E,104.8983,1.1,adjusted
    F,107.3174,1.2,adjusted
    G,101.6462,1.4,adjusted
    H,99.8572,1.2,adjusted
    I,98.2150,,fixed
    J,123.0647,2.1,unchecked
    K,,,no height
    L,96.4647,2.1,unchecked

K has no height, because its only run isn't measured yet. J and L each depend on a run that's in no
loop, so a mistake there wouldn't show.

To open the town again, run `tmp/main town.json`. The option `--sample` only starts a new file.

## Your own survey
Run `tmp/main` with the name of a file that doesn't exist yet, and it starts an empty map. Move with
the arrows or `hjkl`. Press `?` for all of the keys, `u` to undo and `q` to quit.

1. **Draw.** Press `d` to lay road as you move, until Esc. Press `m` to place a marker (●), and `f` to
   fix its known height (▲). Press `r` to start a run at a marker, and Enter to end it at another.
2. **Plan.** Page `1` grades each run, as in the table below. Select one with Tab, and press `t` to
   try a mistake in it. Page `2` suggests short runs to add, and Enter adds one. If no runs join some
   markers to a known height yet, it also considers the shortest way to one of them, however long.
3. **Measure.** On page `1`, press Enter and type the selected run's rise. Or press `b` to read a
   whole field book, which is a spreadsheet of measurements.
4. **Read the results.** Page `3` has the loops, `4` the blame and `5` the heights. The title shows
   `3 Loops!` while a loop is over its limit, and `4 Blame!` while anything is blamed.
5. **Hand over.** Press `w` to write the heights to a file.

| Run | Grade | A mistake in it |
|-|-|-|
| ╍ red | unchecked | slips through |
| ━ yellow | caught | shows, but could as well be in another run |
| ═ green | located | shows, and can be traced to this run |

A known height can be the mistake too, since markers move and heights get mistyped. Page `4` names it,
with any other known heights and runs that can't be told from it. Check it, and then press `f` on it
to change or free it. Until then it stays fixed. Grades, suggestions and tried mistakes take the
known heights as right.

## Limits
- "A mistake over … mm would be caught", on page 1, supposes that the other runs are exact. Real runs
  have small errors of their own, so a mistake that's just over that size is often missed.
- Two equal mistakes can pass for one in a sound run. So it's safer to measure a blamed run again
  than to clear its rise, which can remove the warning and leave the heights wrong.
- The search among several mistakes doesn't try every explanation. It can list more mistakes than it
  needs, and with three or more it can leave out a suspect.
- A field book's misspelled `meters` column, such as `metres`, is ignored like any other unknown
  column. The book is accepted, but its lengths aren't used.
- A change is saved within half a second of being shown. On a very slow disk, a save can miss that.
- A large survey is slow. One of 10,000 markers with 900 scattered known heights takes about 75 s to
  open. "Large surveys", below, has more times.
- The details below each page's list take the rows that they need, up to the screen's height less 9,
  which is 15 on a screen of 24. Beyond that they're cut at their end, with "…", and a taller screen
  shows more.

## Field books
Press `b` on any page, and type the path of a spreadsheet that's saved as UTF-8 CSV. Esc cancels.

    From,To,Back,Fore,Meters,Note
    A,,1.5230,0.8120,80.4,"curb, north side"
    ,,1.1045,1.6045,75.3,
    ,B,2.0000,0.9765,94.8,
    B,A,0.3000,1.5365,249.4,

This book has two measurements: A→B rises 1.2345 m in 251 m, and B→A falls 1.2365 m in 249 m.

The first line names the columns, in any order and either case. Other columns are ignored, and so
are empty lines and spaces around fields.

| Column | What it has |
|-|-|
| `from`, `to` | Markers' exact names. A blank `to` is a turning point, which is a stop between markers, and the next line goes on from it with a blank `from` |
| `rise`, or both `back` and `fore` | Meters, with up to four decimals. `back` and `fore` are the readings behind and ahead, and the rise is back minus fore |
| `meters`, if you like | The line's length, with up to three decimals. Give it on all of a measurement's lines, or on none |

The lines from one marker to the next are added up, and the length is rounded to whole meters,
halves up. A run between the two markers counts whichever way it's drawn, with the sign turned to
suit. Measurements are taken in order, and the first of these rules that applies decides:

1. **Already there.** A run has this rise, and no earlier measurement of this reading went to it or
   matched it. Nothing changes, not even the length. So you can reread a growing book each evening.
2. **Filled in.** An unmeasured run gets the rise. Those drawn in the book's direction come first,
   and then the lowest number.
3. **Added.** A new run goes at the end, in the book's direction. It takes the route and length of
   the lowest-numbered run between the markers, or else a shortest way by road.

Under rules 2 and 3, a length in the book becomes the run's given length. Page 1 then opens on the
run that changed first, and one `u` undoes it all. A bad book changes nothing, and the message names
the first line that's at fault.

Rule 1 goes by the rise alone, and doesn't know which book it came from. So an identical repeat in
another book is taken as already there. And a rise that you've since corrected or cleared comes back
when you reread its book, unless you mend the book too.

## Writing the heights
Press `w` on any page, and type a path. Esc cancels. The file is UTF-8 CSV, with a line for every
marker, in page 5's order and with its digits, as in the example above. The height is in meters, and
its standard error is in millimeters.

| Status | What it means |
|-|-|
| `fixed` | A known height, even a suspected one. Its error is blank |
| `no height` | No measured runs lead to it from a known height. Both numbers are blank |
| `unchecked` | It rests on an unchecked run |
| `adjusted` | Any other |

If page 5 has a warning, the file is still written. The message points to the warning, but the file
doesn't have it.

Write to the same path each evening, and the new heights replace the old, whole or not at all. No
folder is made. So that a slip can't cost you work, it won't write over the survey, a field book or
any other file that has more than heights, nor over heights that someone has changed since this
session wrote them. The prompt then stays open, for another path.

**`w` replaces any other file of heights without asking.** That includes one that you edited while
the program was closed, if it's still a file of heights, so those edits are lost. It includes another
survey's heights too. To keep either, write to another path.

## Large surveys
These times are for square grids whose rises have ordinary random errors of the stated accuracy, and
no mistake at all. The screen waits while it works, but saving goes on.

| Markers | Runs | Opening it, or entering one rise | Runs blamed by chance |
|-|-|-|-|
| 1,024 | 1,984 | about 0.1 s | 0 to 5 |
| 10,000 | 19,800 | 5 to 10 s | over 10, and it says that there are more |

Chance raises about one false alarm in a thousand runs, and looking into those is what takes the
time. With exact rises, the larger grid takes about a second. A mistake that's well over its limit is
still listed first. Many known heights make it slower, by an amount that depends on where they are.
With 900 of them it can take as little as 15 s, but it takes about 75 s if they're scattered.

Reading a book of 20,000 measurements takes about as long as opening the survey that results. Writing
10,000 heights takes about 0.1 s.

## What's proved
Stet's compiler proves the statements below for every survey. The proofs stop short of the keys and
the screen, so which command a key gives, and what the map, the lists and the text beside them show,
is only tested.

- What's graded and adjusted is the survey as it is now: its own fixed markers, runs, ends, lengths
  and rises, after any change, undo or redo.
- A run is graded unchecked if it's in no loop, and only then. Any other is located if loops tell it
  from every other run, and caught if they don't.
- Measured runs that no loop tells apart are blamed together, and an unchecked or unmeasured run is
  never blamed. The rest of the blame is only tested: that the right runs are blamed, or any at all,
  which known heights are suspected, and where else several mistakes could be.
- The map and its legend are given that grade or blame for each run. The blame for a mistake that
  you try with `t` is only tested.
- Opening a mistake goes to its first run, or else to its first marker, and opening a loop goes to
  one of its runs, wherever the cursor was. The cursor goes there too. That the details name what's
  opened is only tested.
- Adjustment returns every fixed height exactly as it was entered, even one that's suspected.
- While any listed loop is over its limit, there's a warning for page 5 to show. Working out whether
  a loop is over its limit is only tested.
- Every run follows roads from one marker to another, even in a file that was edited by hand.
- Removing a run removes no other, and removing a marker removes only the runs that end at it. The
  runs that remain are as they were.
- Reading a book never changes a marker, or a run that was already measured.
- A book goes in whole or not at all. If it's accepted, each measurement is in a run of its own,
  between its markers, with exactly its rise. If a fault is found, it's refused, and the survey, undo
  and redo are as they were. Finding the measurements and the faults in the CSV is only tested, and
  so is that a good book is accepted.
- The heights to write are made from the current results, with a line for each marker, in order and
  with its name. A known height is as it was entered, and only those are `fixed`. The other digits
  and statuses are only tested, and so is that they match page 5.
- Writing the heights leaves the survey, the page, the selection, undo and redo alone. It replaces at
  most one file, in one step, and only counts as done if that worked. That the path you typed ends up
  with those lines, as CSV, is only tested, and so is which files it refuses to replace.
- Every change counts as new work to save, and a save that fails isn't counted as done. Nothing
  writes a file but the save and the writing of heights. When it saves, and what, is only tested.

The search for loops isn't proved. Its answer is checked on every call: each loop has to close, and
together they have to account for every run. The proofs about grades and blame rest on that check,
so a fault in the search would stop the program, and not give a wrong grade. Nothing proves that the
program never crashes.

## What's only tested
- The search for loops is run on random networks and large ones, and has to pass its check.
- Adjusted heights and their standard errors are compared with slow models on small random networks.
  On larger ones, a test checks that no marker could move and fit better.
- Tests check which runs and known heights are blamed, each mistake's size and sign, and each loop's
  mismatch and limit. The blame for one or two mistakes is compared with every possible explanation,
  and for more it's tried on examples.
- Tests check that suspecting a known height changes no adjusted height, and no tried mistake's result.
- Each suggestion is added, to see that it does what it says and what length it takes. Tests also
  check which are listed in what order, and that a way to a known height is offered whenever a road
  allows one.
- The color of every road on every page is compared with a model. Tests also check what each page
  says, that the legend is whole, and that the details are only cut when the list is down to three rows.
- Which run a book's measurement goes to, and with what length, is compared with a model of the three
  rules. Tests also check that a new route is a shortest one, and that reading a book again changes
  nothing.
- Each line of the heights' file is compared with page 5 on random towns, and its status with a model.
  Writing it is tried with a full or failing disk, a power cut, two copies at once and other work in
  the way.
- The keys and undo are tested by typing at the screen, and so is the example above.
- Saving is tried with a failing disk, a kill, Ctrl-Z, two copies at once, and a file that's unreadable
  or that someone else has changed. Tests also check that a slow key holds up neither a save nor the
  news that it failed.
- The built program is run on surveys of 10,000 markers, with exact rises, ordinary errors, a mistake
  in every run and one wrong known height among 900. It also reads books of 20,000 measurements, and
  writes files of 10,000 heights.

## The code
Run `stet test` after an edit. Before a change lands, `stet prove --thorough` and
`stet test --thorough --scripts` have to pass. NOTES.md has the rules that it has to keep.

| In src/ | What it has |
|-|-|
| main, event_loop | Opening the survey, and running the view on the terminal |
| grid, survey, survey_file, sample | Roads, markers and runs, and their file |
| backlog, autosave, not_saved | What's still to save, the thread that saves it, and the message if that fails |
| book_file, field_book, reading, router | A field book's file, its measurements, their runs and new routes |
| heights, heights_csv, heights_file | Each height's status and digits, their CSV and its file |
| typed_path | The paths that the user types |
| network, paths, loops, completeness, checks | The loops, and each run's grade |
| solver, adjustment, tolerance, fit | Least squares, standard errors and limits, and how well each run fits |
| suspect, lineup, blame, rivals | The search for mistakes |
| results | All that the measurements say, which pages 3 to 5 show |
| suggest, trial | Runs to add, and mistakes to try |
| app, selection, questions, keys | The state of the interface, and its keys |
| view, map_view, sketch, looks, help, wording | The screen and the map |
| panel, details, plan_panel, results_panel | The panel's layout, and what pages 1 and 2, and 3 to 5, put in it |

The tests are in the .tests files beside the code, and share the helpers in driver, keyboard, surveys,
networks and heights_header. The scripts in test/ run the built program.
