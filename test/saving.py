#!/usr/bin/env python3
"""Checks that $PROGRAM saves what it has shown while a slow key keeps the screen waiting.

This needs the built program, since a computation takes no time in a simulated one.
"""
import json
import os
import select
import time

from sessions import CLEAR_LINE, Session, ordinary_grid

# With ordinary errors, any change to a marker or a run of this grid takes seconds.
grid = ordinary_grid(100)


def watch(session, seconds):
    """Lets the time pass, and takes the program's output meanwhile, as a terminal would."""
    end = time.monotonic() + seconds
    while select.select([session.keyboard], [], [], max(end - time.monotonic(), 0))[0]:
        os.read(session.keyboard, 65536)


def saved_after(keys, shown, slow_key):
    """Returns the file as it is one second after the change showed. The slow key comes at 0.2 s."""
    session = Session("grid.json", grid)
    session.press(keys, shown)
    watch(session, 0.2)
    os.write(session.keyboard, slow_key.encode())
    watch(session, 0.8)
    session.program.kill()
    session.program.wait()
    with open(session.name) as file:
        return json.load(file)


assert [0, -5] in saved_after("dK", "Move to lay road", "m")["roads"], "the road was lost"
renamed = saved_after(f"m{CLEAR_LINE}quay\r", "quay→", "x")
assert renamed["markers"][0]["name"] == "quay", "the name was lost"
