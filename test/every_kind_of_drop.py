#!/usr/bin/env python3
"""However a console is dropped, it can only read what had reached its machine by then."""
import fcntl
import itertools
import struct
import termios
import time

from harness import Client, one_scene, require_linux, running_broker

require_linux()

SETTINGS = {f"line-{i}": "x" * 30 for i in range(1000)}  # about 40 KB


def is_connected(console, manager):
    latest = [line for line in manager.ask("status") if line.startswith("CREW ")][-1]
    return f"{console.role}=1" in latest.split()


def fall_silent(console, manager):
    console.send("heartbeat 500")


def fall_silent_during_a_write(console, manager):
    console.send("heartbeat 500" + "\nstatus" * 300)


def fall_behind(console, manager):
    while is_connected(console, manager):
        manager.ask(f"cancel {console.role}-wide")
        manager.ask(f"standby {console.role}-wide")


def go_unheard(console, manager):
    console.send(f"ready {console.role}-wide" + "\nstatus" * 300)


def send_a_long_line(console, manager):
    console.send("x" * 2000)


def bytes_on_its_machine(console):
    return struct.unpack("i", fcntl.ioctl(console.socket, termios.FIONREAD, bytes(4)))[0]


WAYS = [fall_silent, fall_silent_during_a_write, fall_behind, go_unheard, send_a_long_line]
OBSTACLES = ["link-down", "not-reading"]
CASES = {f"{way.__name__}-{why}": (way, why) for way, why in itertools.product(WAYS, OBSTACLES)}

# Each case has a department of its own, with a short cue and a wide one.
cues = [{"name": name, "set": {name: {}}} for name in CASES]
cues += [{"name": f"{name}-wide", "set": {name: SETTINGS}} for name in CASES]
sheet = one_scene(dict.fromkeys(CASES, SETTINGS), cues)

with running_broker(sheet):
    manager = Client("manager")
    dropped = []
    for name, (way, obstacle) in CASES.items():
        console = Client(name, receive_buffer=4096)
        if obstacle == "link-down":
            console.drop_link()
        for line in [f"standby {name}-wide", f"standby {name}", f"go {name}"]:
            manager.ask(line)

        way(console, manager)
        while is_connected(console, manager):
            time.sleep(0.01)
        dropped.append((console, bytes_on_its_machine(console)))
        if obstacle == "link-down":
            console.restore_link()

    late = {}
    for console, arrived in dropped:
        if extra := len(console.receive_all(patience=2)) - arrived:
            late[console.role] = extra
    assert not late, f"bytes that arrived after the drop: {late}"
