# Reviews

## 2027-01-09, at 3f87072
One small bug, on page 4. I found no panic, no wrong height, and no fault in `w` against its ticket.

### Bug: page 4 leaves out a suspect when markers have longer names
**Input.** Place five markers along one road, 200 m apart: `BM 7, church steps` (fixed at 100),
`Mill bridge`, `School gate`, `Post office` and `BM 12, railway station` (fixed at 104.05). Draw a
run from each to the next, give each the rise 1, and press `4`.

**Right answer.** It names all six suspects: both known heights, and #1 to #4. NOTES.md says that a
mistake "names up to six suspects, and counts the rest", and rule 8 that a known height is named with
every run that can't be told from it.

**What it did.** It never names #4, at 80 by 24 or at 200 by 60, where most of the panel is empty:

    A mistake of about 50.0 mm is in one
    of 6 suspects that can't be told
    apart: BM 7, church steps's known
    height, BM 12, railway station's known
    height,
    #1 BM 7, church steps→Mill bridge,
    #2 Mill bridge→School gate,
    #3 School gate→Post office or        …

With a second mistake listed, it happens with the shorter names `BM 7, church` and `BM 12, station`
too. The map and the legend still show four runs as blamed, so the harm is small. Other pages' details
are cut in the same way. On page 3, a loop of 40 markers named `BM101` to `BM140` says "It's off by
0.0 mm, which chance …", and lists only 19 of its runs.

### For the owner to decide
README.md or NOTES.md allows for each of these, but each could hurt a user. I saw them all.

1. **`w` replaces hand edits from an earlier evening, without a word.** Write the sample's heights and
   quit. In the file, give K a height and the status `adjusted`, change `J` to
   `J (disturbed - do not use)`, and add the line `BM99,55.2000,,fixed`. Open the survey and write
   again, and all three edits are gone. This is NOTES.md's open question, and rule 7 says "never".
2. **`w` replaces another survey's heights.** A mistyped survey name opens an empty map. Writing to
   the usual path then says "Wrote 0 heights.", and leaves only the first line.
3. **Rereading a book undoes a correction.** In the sample, read a book with `B,E,-5.2151`, correct
   #4 to -5.2651, and read it again. The bad rise is added as a new run. Mending only the book adds a
   run too, and keeps the bad one. Here the title shows `4 Blame!` both times.
4. **A real repeat can be dropped.** In the sample, a new book with the return run `L,H,3.3925` counts
   as "already there", since it agrees exactly with H→L. So L stays unchecked.
5. **A survey that's deleted while it's open is lost.** If nothing is changed afterward, `q` exits
   with 0, and there's no file and no message.
6. **Page 1 can promise more than page 4 gives.** With one run between two known heights, `t` says
   that a mistake "would be caught, and traced to this run". The same mistake, once entered, is in
   one of three suspects.
7. **Three mistakes can leave out a suspect.** B is fixed at 17 and C at 13, with runs of 1 km: B→C -5,
   C→A +5, C→B +5, B→A +1 and A→C -5.5. Three mistakes are listed. Mistakes in #1, #3 and #5 would
   explain it just as well, but #1 and #3 aren't named.
8. **Many known heights make a large survey slow.** A grid of 10,000 markers with ordinary errors
   took 5 s to open with one known height, 65 s with 900, and 101 s with 3,000.
9. **A book's lengths can be ignored unnoticed.** A column spelled `metres` is just another column,
   so the book is accepted, and its lengths aren't used.
10. **A marker named `=1+1` or `007` is written as it is,** which a spreadsheet may misread.

### What I tried
All of it was in the built program, on a pseudo-terminal.

- 1,200 random surveys, with each written file compared with page 5 and with least squares in exact
  fractions. All agreed, but for one that was 0.1 mm out, with runs of both 1 m and 40,000 km.
- 2,000 surveys with one or two mistakes in rises or known heights, and 600 with three, against every
  smallest explanation. Only number 7 above left out a suspect.
- 90,000 random keys and answers on the sample, at sizes down to 20 by 3, reopening the file each time.
- Writing to folders, pipes, devices, long names, a book, dangling and looping links, and the survey
  by several paths. Also a write that fails partway, two copies at once, pastes and typing ahead.
- Names with commas, quotes, a byte order mark, wide letters and up to 2,000,000 characters.
- Books with CR, CRLF, unclosed quotes, line breaks in fields, escape codes and a repeated first line.
- Surveys that were cut short, mistyped or moved while open, and a terminal closed just after a change.

## 2027-01-09, a second review, at feb1f43
Two more bugs. The code hasn't changed since the review above, so its bug is still open too. I found
no panic.

### Bug: in a large survey, a change that's on the screen can wait a minute to be saved, and be lost
**Input.** Open a grid of 100 by 100 markers, with 900 known heights and ordinary errors in its rises
(as `test/large.py` makes them). Press `d` and `K`, to lay five squares of road. Once they show, wait
0.2 s and press `m`. The screen waits while it works. Close the terminal 20 s later.

**Right answer.** The file has the road. NOTES.md says that "a change is saved within half a second of
being shown", and rule 7 that work isn't lost.

**What it did.** The file had neither the road nor the marker. With the terminal left open, the road
was saved 51 s after it was shown, or 4 s after with one known height. Renaming a marker and then
pressing `x` within 0.35 s delays the save too, and a SIGHUP during the wait lost the name.

### Bug: Enter on page 4 can open a sound run in place of the blamed one
**Input.** In the sample, press `f` on A and change its height to 112.58. Press `4`, which lists two
mistakes. Press `f` and put back 112.48, which leaves only `#4 B→E`. Press Enter twice, as README.md
says, to correct it.

**Right answer.** It asks for the rise of #4 B→E. NOTES.md says that Enter "opens page 1 on its first
run", and the help that it goes "to what's blamed".

**What it did.** It asked for the rise of #1 A→B, which isn't blamed. The prompt names the run, but
someone who types on will replace or clear a good measurement. It happens after moving or undoing on
page 4 as well. In a fresh sample, `4`, `H`, Enter and `x` says "Removed #3 A→D".

### For the owner to decide
README.md or NOTES.md allows for each of these, or is silent. I saw them all.

11. **A suggested repeat forgets its run's given length, which skews the heights.** A is fixed at 100,
    and A→B rises 1. It's 200 m on the map, and is given 5000 m. Page 2 suggests the same route as
    "200 m". Add it, and enter 1.012. B is then 101.0115 ± 0.9, with no warning. If a book adds the
    repeat instead, it takes the 5000 m, and B is 101.0060 ± 3.2.
12. **"A mistake over 7.1 mm would be caught" is only sure if the other runs are exact.** Page 1 says
    that of the sample's #1. With ordinary errors in every run, a mistake of 8 mm raised no alert in
    116 of 400 surveys, and one of 12 mm in one.
13. **Two equal mistakes can be blamed on one sound run, with no word of doubt.** In the sample,
    correct #4, and enter -2.2672 for #1 and 5.5918 for #2, as if the staff had stood 50 mm too high
    on B that day. Page 4 says "The rise of #4 B→E is about 48.9 mm too high. Measure it again, or
    clear it." Clearing it removes every warning, and leaves B 50 mm too high. No program could tell
    this from one mistake, but the page could say that it supposes one.
14. **Page 2 can miss that a whole village has no height.** Two villages are 3 km apart on one road.
    Each has seven markers on side roads, with a run between every two, and only the first has a
    known height. Page 1 has all 42 runs as located, and page 2 says "No short run along these roads
    would improve the plan."
15. **Mending a length in a book does nothing.** Read `A,B,1.0,2500`, mend the length to 250, and read
    it again. It says "1 already there", and the run stays 2.5 km long.

### What I tried
All of it was in the built program, on a pseudo-terminal.

- Blame with ordinary errors in every run. One clear mistake in a checked run (800 surveys) or a known
  height (600) was always named. Of 1,500 surveys with two, 60 left one out. In each of those the two
  were of one size, and passed for one mistake or none, as in number 13.
- The selection after moving, undoing and changing pages, and a suggestion followed through to page 5.
- Saving with a key held down, with typing ahead, and with signals and a closed terminal during a
  wait. Surveys that are private, reached by links, or in a missing folder.
- Surveys edited by hand, with unknown or repeated fields and odd numbers, and odd numbers at a prompt.
- Lines leveled both ways, ladders, a hub, and 500 repeats of a small network, with up to 20,000 runs.
  Each opened within 7 s, and no page took over 2 s.
- Keypad and lock keys, resizing down to 1 by 1, other terminal types, and names in other scripts.
