#!/usr/bin/env python3
"""No console holds a cue up for much over a tenth of a second, whatever it does."""
import contextlib
import itertools
import threading
import time

from harness import Client, chain, full_crew, running_broker, tempest

LIMIT = 0.3  # This allows for the other scripts, which run at the same time.


def repeat(action, *arguments):
    """Does this in the background until the connection ends."""

    def run():
        with contextlib.suppress(OSError):
            while action(*arguments) != b"":
                pass

    threading.Thread(target=run, daemon=True).start()


def flood(line, is_reading):
    def start(console):
        repeat(console.socket.sendall, f"{line}\n".encode() * 1000)
        if is_reading:
            repeat(console.socket.recv, 1 << 20)

    return start


def trickle(console):
    repeat(lambda: (console.socket.sendall(b" "), time.sleep(0.001)))


NUISANCES = {
    "nothing": lambda console: None,
    "part of a line": lambda console: console.socket.sendall(b"sta"),
    "a line that never ends": trickle,
    "heartbeats": flood("heartbeat 5000", is_reading=True),
    "unread heartbeats": flood("heartbeat 5000", is_reading=False),
    "statuses": flood("status", is_reading=True),
    "unread statuses": flood("status", is_reading=False),
    "goes": flood("go 99", is_reading=True),
}

# Cue 6 starts a chain of 50 with no delays, and a status for lights is about 400 KB.
sheet = tempest()
sheet["departments"]["lights"].update({f"lamp-{i}": "x" * 200 for i in range(2000)})
island = sheet["scenes"][1]["cues"]
island += [{"name": f"6.{i}", "set": {"scenery": {}}} for i in range(50)]
chain(island[1:])

for (name, nuisance), who in itertools.product(NUISANCES.items(), ["idle", "ready", "deputy"]):
    with running_broker(sheet):
        lights, sound, scenery, manager = full_crew()
        manager.ask("jump island")
        manager.ask("standby 6")
        manager.ask("standby 7")
        scenery.ask("ready 6 1")
        if who == "ready":
            lights.ask("ready 7 2")
        sound.socket.sendall(b"sta")
        nuisance(Client("manager") if who == "deputy" else lights)
        time.sleep(0.02)

        started = time.monotonic()
        assert "GO 6" in manager.ask("go 6")
        assert scenery.read() == "GO 6 ship=out"
        first = time.monotonic() - started
        scenery.read_until("GO 6.49")
        last = time.monotonic() - started
        print(f"{who}, sending {name}: the go took {first:.3f} s, and its chain {last:.3f} s")
        assert first < LIMIT and last < 2 * LIMIT
