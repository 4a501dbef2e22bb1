#!/usr/bin/env python3
"""An operator whose machine stops answering, with no close, loses their ready within seconds."""
import time

from harness import Client, one_scene, require_linux, running_broker

require_linux()

cue = {"name": "1", "confirm": True, "set": {"scenery": {"trap": "open"}}}
sheet = one_scene({"scenery": {"trap": "shut"}}, [cue, {**cue, "name": "2"}])
with running_broker(sheet):
    operator = Client("scenery")
    manager = Client("manager")
    manager.ask("standby 1")
    operator.ask("ready 1 1")
    assert manager.read() == "BOARD 1 ready=scenery waiting="

    operator.drop_link()
    pulled = time.monotonic()
    assert manager.read() == "BOARD 1 ready= waiting=scenery"
    elapsed = time.monotonic() - pulled
    print(f"noticed after {elapsed:.1f} s")
    assert elapsed < 10

    # The manager was just as silent, and is still connected.
    assert manager.read() == "CREW scenery=0"
    manager.send("go 1")
    assert manager.read() == "ERR not_ready"

    # The first signal that goes unanswered starts the 5 seconds again, but later ones don't.
    operator = Client("scenery")
    operator.ask("ready 1 1")
    manager.ask("status")
    operator.drop_link()
    pulled = time.monotonic()
    time.sleep(2)
    manager.ask("standby 2")
    signaled = time.monotonic()
    time.sleep(3)
    manager.send("cancel 2")
    manager.read_until("BOARD 1 ready= waiting=scenery")
    print(f"with signals, noticed after {time.monotonic() - pulled:.1f} s")
    assert time.monotonic() - signaled < 7.5

    # With a heartbeat, it takes just that long.
    operator = Client("scenery")
    manager.ask("status")
    last_line = time.monotonic()
    operator.ask("ready 1 1\nheartbeat 1000")
    assert operator.read() == "OK"
    operator.drop_link()
    assert manager.read() == "BOARD 1 ready=scenery waiting="
    assert manager.read() == "BOARD 1 ready= waiting=scenery"
    elapsed = time.monotonic() - last_line
    print(f"with a heartbeat, noticed after {elapsed:.3f} s")
    assert 1 <= elapsed < 3
