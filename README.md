# Height Survey Loops

A full-screen terminal program for planning and adjusting a leveling network. Draw survey runs
between height markers, and see which mistakes the network would catch, which it could locate and
which would slip through. Then enter the measurements, to get each loop's mismatch, the runs to
blame and the adjusted heights.

    stet build
    tmp/main --sample town.json    # starts a new file as a sample town
    tmp/main town.json             # opens a survey, or starts an empty map

The file is JSON, and is saved as you work. The screen is laid out for 80 by 24 or more.

## Using it
Move with the arrows or `hjkl`. Press `?` for all of the keys, `u` to undo and `q` to quit.

1. **Draw.** `d` lays road as you move, until Esc. `m` places a marker (●), and `f` fixes its known
   height (▲). `r` starts a run at a marker, and Enter ends it at another.
2. **Plan.** Page `1` grades each run. Select one with Tab, and press `t` to try a mistake in it.
   Page `2` suggests short runs to add, and Enter adds one.
3. **Measure.** On page `1`, press Enter and type a run's rise. For A→B that's B's height minus A's,
   in meters.
4. **Read the results.** Page `3` has the loops, `4` the blame and `5` the heights. These are
   adjusted by least squares, with each run weighted by one over its length.

| Run | Grade | A mistake in it |
|-|-|-|
| ╍ red | unchecked | slips through |
| ━ yellow | caught | shows, but could as well be in another run |
| ═ green | located | shows, and can be traced to this run |

In the sample, press `4` to see that B→E is about 49 mm too high. Press Enter twice, then Ctrl-U,
type `-5.2651` and press Enter, and the blame clears.

## What's proved
- A run is graded unchecked unless it's in a loop or on a path between known heights. This rests on
  each loop that's found being closed, which is checked on every call. That the search misses no
  loop is only tested.
- Measured runs that are in the same loops are blamed together, and an unchecked run is never
  blamed. That the right runs are blamed is only tested.
- Adjustment returns every fixed height exactly as it was entered.
- Every run follows roads from one marker to another, even in a file that was edited by hand.

## What's only tested
- Grades, adjusted heights and their standard errors, against slow models on random networks.
- That each suggestion does what it says, by adding it.
- The screen and the keys, including that they show the results above.
- Saving, with a failing disk, a kill and two copies running at once.
- Surveys of 10,000 markers and 19,800 runs. At that size a change to the runs takes under a
  second, or several seconds if there are many mistakes.

## The code
| In src/ | What it has |
|-|-|
| grid, survey, survey_file, sample | Roads, markers and runs, and their file |
| network, paths, loops, checks | The loops, and each run's grade |
| solver, adjustment, blame | Least squares, and the search for mistakes |
| suggest, trial | Runs to add, and mistakes to try |
| app, selection, questions, keys | The state of the interface, and its keys |
| view, map_view, sketch, looks, panel, results_panel, help, wording | The screen |
