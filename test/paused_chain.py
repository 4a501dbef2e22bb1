#!/usr/bin/env python3
"""A second manager pauses a long chain of follow-ons, while a go is waiting for it."""
import time

from harness import Client, running_broker

NAMES = [str(number) for number in range(5000)]

cues = [{"name": name, "set": {"lights": {"wash": name}}} for name in NAMES]
for lead, follower in zip(cues, NAMES[1:]):
    lead["starts"] = {follower: 0}
cues.append({"name": "last", "set": {"lights": {"wash": "off"}}})
sheet = {"departments": {"lights": {"wash": "on"}}, "scenes": [{"name": "a", "cues": cues}]}


def goes_until(client, prefix):
    """Reads up to a line that starts with `prefix`, and returns the cues that went before it."""
    names = []
    while not (line := client.read()).startswith(prefix):
        if line.startswith("GO "):
            names.append(line.split()[1])
    return names


with running_broker(sheet):
    lights, manager, deputy = Client("lights"), Client("manager"), Client("manager")

    # These slow the chain down, so that the pause arrives well before its end.
    onlookers = [Client("lights") for _ in range(100)]

    for name in [NAMES[0], "last"]:
        manager.ask(f"standby {name}")
    manager.send(f"go {NAMES[0]}\ngo last")
    assert goes_until(lights, "STANDBY 10 ") == NAMES[:10]
    deputy.send("pause")

    before = NAMES[:10] + goes_until(lights, "PAUSED")
    assert before == NAMES[: len(before)] and len(before) < len(NAMES)
    for client in [manager, deputy]:
        assert goes_until(client, "PAUSED") == before
    assert goes_until(manager, "ERR paused") == []
    assert goes_until(deputy, "OK") == []

    time.sleep(0.5)
    deputy.send("resume")
    for client in [lights, manager, deputy]:
        assert goes_until(client, "RESUMED") == []
        assert goes_until(client, f"GO {NAMES[-1]}") == NAMES[len(before) : -1]

    assert "GO last" in manager.ask("go last")
    assert lights.read() == "GO last wash=off"
    print(f"the pause came after {len(before)} cues")
