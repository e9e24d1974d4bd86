#!/usr/bin/env python3
"""Checks that a change is in the file by the time that $PROGRAM gives the shell its terminal back.

This needs a real shell with job control, since Ctrl-Z doesn't stop a simulated program's saves.
"""
import os
import pty
import signal
import sys

# A suspended program is killed, so that it gets no later chance to save.
SHELL_LINE = '"$PROGRAM" left.json; kill -KILL %1; true'


def is_saved_after(keys):
    shell, keyboard = pty.fork()
    if shell == 0:
        os.execvp("bash", ["bash", "-mc", SHELL_LINE])
    signal.alarm(60)
    os.read(keyboard, 65536)  # It has taken over the terminal.
    os.write(keyboard, ("dm" + keys).encode())
    try:
        while os.read(keyboard, 65536):
            pass
    except OSError:
        pass  # This is how a read says that the terminal is closed.
    os.waitpid(shell, 0)
    os.close(keyboard)

    if not os.path.exists("left.json"):
        return False
    with open("left.json") as file:
        saved = file.read()
    os.remove("left.json")
    return '"name":"A"' in saved


STATES = {"laying road": "", "drawing a run": "r", "in a prompt": "f1", "in the help": "?"}
WAYS_OUT = {"Esc and q": "\x1bq", "Ctrl-C": "\x03", "Ctrl-Z": "\x1a"}

lost = [
    f"a new marker wasn't saved at {way} while {state}"
    for state, state_keys in STATES.items()
    for way, way_keys in WAYS_OUT.items()
    if not is_saved_after(state_keys + way_keys)
]
if lost:
    sys.exit("\n".join(lost))
