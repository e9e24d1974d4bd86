# Notes

## Open questions
- **Can a known height be the mistake?** The spec only speaks of runs, so known heights are trusted.
  A wrong one shows up as a mistake in the runs beside it.
- **Where does the map come from?** The spec names no source, so the planner draws the roads, on a
  grid of squares.

## Rules that must always hold
1. A run that belongs to no loop, and to no path between known heights, is marked unchecked. No
   other run is.
2. Runs whose errors can't be told apart are blamed together.
3. Adjustment never changes a fixed height.
4. The adjusted heights are the best fit to the measurements, with short runs trusted more.
5. A suggested run does what it promises.
6. Every run follows roads from one marker to another.
7. My work isn't lost: a file that can't be read, or that someone else has changed, is never
   overwritten, and I'm told when a save fails.
