"""Makes surveys and types at the built program, $PROGRAM, for the scripts beside this file."""
import fcntl
import json
import os
import pty
import random
import re
import select
import struct
import subprocess
import sys
import termios
import time

PAGE_DOWN, CLEAR_LINE, REDRAW = "\x1b[6~", "\x15", "\x0c"


def street_grid(side):
    """Returns the places of a square grid's markers, and the pairs of them that are neighbors."""
    places = [(x, y) for y in range(side) for x in range(side)]
    pairs = [((x, y), (x + 1, y)) for x, y in places if x + 1 < side]
    pairs += [((x, y), (x, y + 1)) for x, y in places if y + 1 < side]
    return places, pairs


def survey(places, pairs, fixed, errors):
    """Markers are two squares apart. Every rise is exact, apart from the errors that are given."""
    rng = random.Random(1)
    heights = {place: rng.randrange(100_000) / 1000 for place in places}
    markers = [
        {"name": f"M{i}", "at": [2 * x, 2 * y], "height": heights[x, y] if i in fixed else None}
        for i, (x, y) in enumerate(places)
    ]
    runs = [
        {
            "route": [[2 * a[0], 2 * a[1]], [a[0] + b[0], a[1] + b[1]], [2 * b[0], 2 * b[1]]],
            "rise": round(heights[b] - heights[a] + errors.get(i, 0), 4),
        }
        for i, (a, b) in enumerate(pairs)
    ]
    roads = [square for run in runs for square in run["route"]]
    saved = {"square_meters": 100, "accuracy": 2, "roads": roads, "markers": markers, "runs": runs}
    return saved, heights


def ordinary_grid(side):
    """Returns a survey of a grid with one known height, and the ordinary errors of 200 m runs."""
    places, pairs = street_grid(side)
    rng = random.Random(3)
    errors = {i: rng.gauss(0, 0.002 * 0.2**0.5) for i in range(len(pairs))}
    saved, _ = survey(places, pairs, {0}, errors)
    return saved


class Session:
    def __init__(self, name, saved, columns=120):
        self.name = name
        with open(name, "w") as file:
            json.dump(saved, file)
        self.keyboard, terminal = pty.openpty()
        fcntl.ioctl(terminal, termios.TIOCSWINSZ, struct.pack("4H", 40, columns, 0, 0))
        self.program = subprocess.Popen([os.environ["PROGRAM"], name], stdin=terminal, stdout=terminal)
        os.close(terminal)
        self.opening = self.wait_for("Height Survey Loops")

    def wait_for(self, text):
        """Returns the seconds that it took."""
        start, output = time.monotonic(), b""
        while text not in re.sub(r"\x1b\[[0-9;?]*[a-zA-Z]", "", output.decode(errors="ignore")):
            if not select.select([self.keyboard], [], [], 60)[0]:
                self.program.kill()
                sys.exit(f"{self.name}: never showed {text!r}")
            output += os.read(self.keyboard, 65536)
        seconds = time.monotonic() - start
        print(f"{self.name}: {text!r} after {seconds:.2f} s")
        return seconds

    def press(self, keys, expected):
        os.write(self.keyboard, (keys + REDRAW).encode())
        return self.wait_for(expected)

    def read_book(self, path, counts):
        self.press("b", "Field book to read:")
        # A redraw would clear the message, and without one the cursor skips over its spaces.
        os.write(self.keyboard, f"{path}\r".encode())
        return self.wait_for(f"Book read: {counts}".replace(" ", ""))

    def write_heights(self, message):
        """Returns the fields of each marker's line. Every survey's heights replace the last's."""
        self.press("w", "Write the heights to:")
        os.write(self.keyboard, b"heights.csv\r")
        assert self.wait_for(message.replace(" ", "")) < 2, "the margin is for a busy machine"
        with open("heights.csv") as file:
            return [line.split(",") for line in file.read().splitlines()[1:]]

    def quit(self):
        os.write(self.keyboard, b"q")
        try:
            while os.read(self.keyboard, 65536):
                pass
        except OSError:
            pass  # This is how a read says that the program has closed the terminal.
        assert self.program.wait() == 0
        with open(self.name) as file:
            return json.load(file)
