#!/usr/bin/env python3
"""Whenever a shutdown comes, each cue has gone for everyone or for nobody, and no more go."""
import itertools
import signal
import time

from harness import Client, running_broker

NAMES = [str(number) for number in range(5000)]
DEPARTMENTS = {"lights": {}, "scenery": {}}


def chain(delay):
    cues = [{"name": name, "set": DEPARTMENTS} for name in [*NAMES, "last"]]
    for lead, follower in zip(cues, NAMES[1:]):
        lead["starts"] = {follower: delay}
    return {"departments": DEPARTMENTS, "scenes": [{"name": "a", "cues": cues}]}


def join_crew():
    crew = [Client(role) for role in [*DEPARTMENTS, "manager"]]
    for name in [NAMES[0], "last"]:
        crew[-1].ask(f"standby {name}")
    return crew


def goes_before_the_end(client):
    lines = client.read_until("BYE shutting_down")
    assert client.lines.read() == ""
    return [line for line in lines if line.startswith("GO ")]


# It comes partway through a chain, which a go may be waiting for.
for commands, delay, _ in itertools.product(["go 0", "go 0\ngo last"], [0, 1], range(5)):
    with running_broker(chain(delay)) as server:
        crew = join_crew()
        crew[0].ask("ready last")
        crew[-1].send(commands)
        time.sleep(0.02)
        server.terminate()
        heard = [goes_before_the_end(client) for client in crew]
        assert all(goes == heard[0] for goes in heard), [goes[-1:] for goes in heard]

# It comes during a stall, in which a go arrives or a follow-on falls due, before or after it.
for is_by_hand, is_signal_first, is_ready in itertools.product([True, False], repeat=3):
    with running_broker(chain(600)) as server:
        crew = join_crew()
        if is_ready:
            crew[0].ask("ready last")
        if not is_by_hand:
            crew[-1].ask("go 0")
        for client in crew:
            client.ask("status")

        server.send_signal(signal.SIGSTOP)
        time.sleep(0.05)
        if is_signal_first:
            server.terminate()
        if is_by_hand:
            crew[-1].send("go last")
        time.sleep(0.05 if is_by_hand else 0.6)
        if not is_signal_first:
            server.terminate()
        server.send_signal(signal.SIGCONT)
        for client in crew:
            assert client.lines.read() == "BYE shutting_down\n", (is_by_hand, is_signal_first)
