#!/usr/bin/env python3
"""A console that's dropped as silent gets its goodbye if it's reading, and never a late go."""
import contextlib
import time

from harness import full_crew, require_linux, running_broker, tempest

require_linux()

SCENERY_LEFT = "CREW lights=1 sound=1 scenery=0"

for outage in [2, 1.5, 3]:
    with running_broker(tempest()):
        lights, sound, scenery, manager = full_crew()
        manager.ask("standby 6")
        scenery.ask("ready 6 1")
        scenery.ask("heartbeat 1000")
        scenery.drop_link()
        dropped = time.monotonic()
        time.sleep(0.2)
        assert manager.ask("go 6")[-1] == "GO 6"
        assert manager.read() == SCENERY_LEFT
        manager.ask("pause")

        time.sleep(max(dropped + outage - time.monotonic(), 0))
        scenery.restore_link()
        late = scenery.receive_all(patience=5)
        assert late == b"", f"after {outage} s, scenery got {late}"
        with contextlib.suppress(ConnectionError):
            scenery.send("status")
            assert scenery.socket.recv(1) == b""

# On a working link, the goodbye arrives and the connection ends cleanly.
with running_broker(tempest()):
    lights, sound, scenery, manager = full_crew()
    lights.send("heartbeat 500")
    assert lights.lines.read() == "OK\nBYE silent\n"

    # The goodbye also arrives right behind other signals, which may not have been acknowledged.
    sound.ask("heartbeat 500")
    heard = ""
    while not heard.startswith("BYE"):
        manager.ask("jump storm")
        heard = sound.read()
        if heard == "JUMP storm":
            assert sound.read() == "SETTINGS track=none"
    assert heard == "BYE silent"

# This console has stopped reading, and the go is behind a jump's settings.
sheet = tempest()
sheet["departments"]["scenery"].update({f"line-{i}": "x" * 30 for i in range(1000)})
with running_broker(sheet):
    lights, sound, scenery, manager = full_crew(receive_buffer=4096)
    scenery.ask("heartbeat 1000")
    manager.ask("jump island")
    manager.ask("standby 6")
    scenery.send("ready 6 1")
    assert manager.read() == "BOARD 6 ready=scenery waiting="
    manager.ask("go 6")
    assert manager.read() == SCENERY_LEFT
    time.sleep(3)
    assert b"GO" not in scenery.receive_all(patience=2)
