#!/usr/bin/env python3
"""A go waits for a long chain of follow-ons, and the crew is served and kept meanwhile."""
import time

from harness import Client, chain, one_scene, running_broker

# With names this long, the chain sends each client over 1 MB.
NAMES = [str(number).zfill(200) for number in range(5000)]

cues = chain([{"name": name, "set": {"lights": {"wash": name}}} for name in NAMES])
cues.append({"name": "trap", "confirm": True, "set": {"scenery": {}}})
cues.append({"name": "last", "set": {"lights": {"wash": "off"}}})
sheet = one_scene({"lights": {"wash": "on"}, "scenery": {}}, cues)

with running_broker(sheet):
    lights, scenery, manager = Client("lights"), Client("scenery"), Client("manager")
    for name in ["trap", "last", NAMES[0]]:
        manager.ask(f"standby {name}")
    scenery.ask("ready trap 1")

    started = time.monotonic()
    manager.send(f"go {NAMES[0]}\ngo trap\ngo last")
    assert lights.read_cues(10) == NAMES[:10]
    scenery.ask("unready trap")
    assert lights.read_cues(len(NAMES) - 10) == NAMES[10:]

    # The manager's last command waits until all this has been read.
    assert manager.read_cues(len(NAMES)) == NAMES
    assert [manager.read() for _ in range(3)] == ["ERR not_ready", "GO last", "OK"]
    assert lights.read() == "GO last wash=off"
    print(f"the go waited for {time.monotonic() - started:.3f} s")
