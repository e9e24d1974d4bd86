#!/usr/bin/env python3
"""Opens large surveys in the built program, $PROGRAM, and checks what it finds in them."""
import random

from sessions import CLEAR_LINE, PAGE_DOWN, Session, ordinary_grid, street_grid, survey

SIDE = 100

# A grid of streets, with one mistake in its second run.
places, pairs = street_grid(SIDE)
saved, heights = survey(places, pairs, {len(places) // 2 + SIDE // 3}, {1: 0.25})
session = Session("grid.json", saved)
session.press("", f"{len(pairs) - 8} located")
session.press("2", "locates 2")
session.press("4", "is about 250.0 mm")
session.press("\r\r" + CLEAR_LINE + "\r5" + PAGE_DOWN, f"{heights[places[10]]:.4f}")
lines = session.write_heights("Wrote 10,000 heights.")
assert [line[:2] for line in lines] == [[f"M{i}", f"{heights[at]:.4f}"] for i, at in enumerate(places)]
assert "rise" not in session.quit()["runs"][1]

# The same, with the ordinary errors of 200 m runs. Among so many, chance raises false alarms, and
# looking into those is what takes the time. A real mistake still has to be listed first.
saved = ordinary_grid(SIDE)
session = Session("honest.json", saved)
session.press("\t\r" + CLEAR_LINE + f"{saved['runs'][1]['rise'] + 0.05:.4f}\r", "Blamed for a mistake")
session.press("4", "The rise of #2\xa0M1→M2 is about")
session.quit()

# The same, with a mistake in every run.
rng = random.Random(2)
saved, _ = survey(places, pairs, {0}, {i: rng.uniform(-1, 1) for i in range(len(pairs))})
session = Session("ruined.json", saved)
session.press("4", "more than these 10 mistakes")
session.quit()

# The same, with exact rises and 900 known heights, of which one is wrong.
fixed = random.Random(4).sample(range(len(places)), 900)
saved, _ = survey(places, pairs, set(fixed), {})
wrong = saved["markers"][fixed[0]]
wrong["height"] = round(wrong["height"] - 0.03, 4)
session = Session("known.json", saved)
session.press("4", f"{wrong['name']}'s known height is about 30.0")
session.quit()

# One long path between two known heights.
places = [(x, 0) for x in range(SIDE * SIDE)]
saved, _ = survey(places, list(zip(places, places[1:])), {0, len(places) - 1}, {7: 5})
session = Session("path.json", saved)
session.press("2", "locates 1")
session.press("3", "5000.0")
session.press("4", f"{len(places) - 1} blamed")
lines = session.write_heights("Wrote 10,000 heights, but see the warning on page 5.")
assert [line[3] for line in lines] == ["fixed"] + (len(places) - 2) * ["adjusted"] + ["fixed"]
session.quit()

# The same, leveled twice, with one section wrong both times. One wrong known height explains that.
sections = list(zip(places, places[1:]))
saved, _ = survey(places, 2 * sections, {0, len(places) - 1}, {7: 50, len(sections) + 7: 50})
session = Session("twice.json", saved)
session.press("4", "50000.0 mm is in")
session.press("", "one of 2 suspects")
session.quit()

# The same as a ring, with one known height. Nothing says which section is wrong. The mistake is
# spread over all of them, so it has to be about 21 m before any run is over its limit.
half = SIDE * SIDE // 2
places = [(x, 0) for x in range(half)] + [(x, 1) for x in reversed(range(half))]
sections = list(zip(places, places[1:] + places[:1]))
saved, _ = survey(places, 2 * sections, {0}, {7: 50, len(sections) + 7: 50})
session = Session("ring.json", saved)
session.press("4", f"{2 * len(sections)} blamed")
session.quit()

# The widest legend that 20,000 runs can have: one count of five digits, and four of four.
spur = [((x, 0), (x + 1, 0)) for x in range(1000)]
pairs = spur + 16_000 * spur[:1] + 1000 * [((0, 0), (0, 1))]
for y in (2, 4):
    ring = [(x, y) for x in range(500)] + [(x, y + 1) for x in reversed(range(500))]
    pairs += zip(ring, ring[1:] + ring[:1])
places = sorted({place for pair in pairs for place in pair})
saved, _ = survey(places, pairs, {0}, {len(pairs) - 1: 5})
for run in saved["runs"][1000:17_000]:
    del run["rise"]
session = Session("legend.json", saved, columns=80)
session.press("4", "1000 unchecked ━ 1000 caught ═ 1000 located × 1000 blamed ┄ 16000 unmeasured")
session.quit()


def check_book(name, saved, lines, counts):
    """Reading a book has to take about as long as opening the survey that results."""
    with open(f"{name}.csv", "w") as file:
        file.write("\n".join(["from,to,rise"] + lines))
    session = Session(f"{name}.json", saved)
    reading = session.read_book(f"{name}.csv", f"{counts}, 0 already there.")
    session.read_book(f"{name}.csv", f"0 filled in, 0 added, {len(lines)} already there.")
    result = session.quit()

    session = Session(f"{name}.json", result)
    session.quit()
    assert reading < 3 * session.opening + 2, "the margin is for a busy machine"
    return result


# A book for the whole grid of streets, taken against the runs. Half of them are drawn.
places, pairs = street_grid(SIDE)
saved, _ = survey(places, pairs, {0}, {})
rises = [run.pop("rise") for run in saved["runs"]]
half = len(pairs) // 2
del saved["runs"][half:]
names = {place: f"M{i}" for i, place in enumerate(places)}
lines = [f"{names[b]},{names[a]},{-rise:.4f}" for (a, b), rise in zip(pairs, rises)]
result = check_book("streets", saved, lines, f"{half} filled in, {half} added")
assert [run["rise"] for run in result["runs"]] == rises[:half] + [-rise for rise in rises[half:]]

# From each marker to the one that's opposite, twice, so that thousands of long routes are needed.
saved["runs"] = []
pairs = 2 * list(zip(places, reversed(places)))
lines = [f"{names[a]},{names[b]},{b[0] - a[0]}" for a, b in pairs]
result = check_book("across", saved, lines, f"0 filled in, {len(lines)} added")
for (a, b), run in zip(pairs, result["runs"]):
    assert len(run["route"]) == 2 * (abs(a[0] - b[0]) + abs(a[1] - b[1])) + 1
