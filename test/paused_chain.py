#!/usr/bin/env python3
"""A second manager pauses a long chain of follow-ons, while a go is waiting for it."""
import time

from harness import Client, chain, one_scene, running_broker

NAMES = [str(number) for number in range(5000)]

cues = chain([{"name": name, "set": {"lights": {"wash": name}}} for name in NAMES])
cues.append({"name": "last", "set": {"lights": {"wash": "off"}}})
sheet = one_scene({"lights": {"wash": "on"}}, cues)

with running_broker(sheet):
    lights, manager, deputy = Client("lights"), Client("manager"), Client("manager")

    # These slow the chain down, so that the pause arrives well before its end.
    onlookers = [Client("lights") for _ in range(100)]

    for name in [NAMES[0], "last"]:
        manager.ask(f"standby {name}")
    manager.send(f"go {NAMES[0]}\ngo last")
    assert lights.read_cues_until("STANDBY 10 ") == NAMES[:10]
    deputy.send("pause")

    before = NAMES[:10] + lights.read_cues_until("PAUSED")
    assert before == NAMES[: len(before)] and len(before) < len(NAMES)
    for client in [manager, deputy]:
        assert client.read_cues_until("PAUSED") == before
    assert manager.read_cues_until("ERR paused") == []
    assert deputy.read_cues_until("OK") == []

    time.sleep(0.5)
    deputy.send("resume")
    for client in [lights, manager, deputy]:
        assert client.read_cues_until("RESUMED") == []
        assert client.read_cues_until(f"GO {NAMES[-1]}") == NAMES[len(before) : -1]

    assert "GO last" in manager.ask("go last")
    assert lights.read() == "GO last wash=off"
    print(f"the pause came after {len(before)} cues")
