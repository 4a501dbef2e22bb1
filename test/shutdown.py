#!/usr/bin/env python3
"""Whenever a shutdown comes, each cue has gone for everyone or for nobody."""
import itertools
import time

from harness import Client, chain, goes_in, one_scene, running_broker, stalled

NAMES = [str(number) for number in range(5000)]
DEPARTMENTS = {"lights": {}, "scenery": {}}


def chained_sheet(delay):
    cues = [{"name": name, "set": DEPARTMENTS} for name in [*NAMES, "last"]]
    chain(cues[:-1], delay)
    return one_scene(DEPARTMENTS, cues)


def join_crew():
    crew = [Client(role) for role in [*DEPARTMENTS, "manager"]]
    for name in [NAMES[0], "last"]:
        crew[-1].ask(f"standby {name}")
    return crew


def expect_the_same_goes(crew):
    heard = []
    for client in crew:
        heard.append(list(goes_in(client.read_until("BYE shutting_down"))))
        assert client.lines.read() == ""
    assert all(goes == heard[0] for goes in heard), [goes[-1:] for goes in heard]


# It comes partway through a chain, which a go may be waiting for.
for commands, delay, _ in itertools.product(["go 0", "go 0\ngo last"], [0, 1], range(5)):
    with running_broker(chained_sheet(delay)) as server:
        crew = join_crew()
        crew[0].ask("ready last")
        crew[-1].send(commands)
        time.sleep(0.02)
        server.terminate()
        expect_the_same_goes(crew)

# It comes during a stall, in which a go arrives or a follow-on falls due, before or after it. That
# cue may go in the moment before the continued process notices the signal.
for is_by_hand, is_signal_first, is_ready in itertools.product([True, False], repeat=3):
    with running_broker(chained_sheet(600)) as server:
        crew = join_crew()
        if is_ready:
            crew[0].ask("ready last")
        if not is_by_hand:
            crew[-1].ask("go 0")
        for client in crew:
            client.ask("status")

        with stalled(server):
            if is_signal_first:
                server.terminate()
            if is_by_hand:
                crew[-1].send("go last")
            time.sleep(0.05 if is_by_hand else 0.6)
            if not is_signal_first:
                server.terminate()
        expect_the_same_goes(crew)

# It comes just after a go, which for one console is still waiting behind 6 MB of settings.
sheet = chained_sheet(60000)
sheet["departments"] = {**DEPARTMENTS, "scenery": {f"line-{i}": "x" * 200 for i in range(30000)}}
with running_broker(sheet) as server:
    crew = join_crew()
    crew[-1].send("jump a\nstandby last\ngo last")
    crew[0].read_until("GO last")
    server.terminate()
    time.sleep(0.2)
    assert crew[1].read_until("BYE shutting_down")[-1] == "GO last"
