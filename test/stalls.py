#!/usr/bin/env python3
"""After a stall, an unready or a pause that's behind heartbeats still comes before a cue."""
import time

from harness import full_crew, running_broker, stalled, tempest

for count in [1, 100] * 4:
    with running_broker(tempest()) as server:
        lights, sound, scenery, manager = full_crew()
        manager.ask("standby 6")
        scenery.ask("ready 6 1")
        assert manager.read() == "BOARD 6 ready=scenery waiting="
        with stalled(server):
            scenery.send("heartbeat 5000\n" * count + "unready 6")
            time.sleep(0.2)
            manager.send("go 6")
            time.sleep(0.2)
        answer = [manager.read(), manager.read()]
        assert answer == ["BOARD 6 ready= waiting=scenery", "ERR not_ready"], answer

for is_pause in [False, True]:
    with running_broker(tempest()) as server:
        lights, sound, scenery, manager = full_crew()
        manager.ask("standby 5")
        manager.ask("go 5")
        scenery.ask("ready 6 2")
        time.sleep(3)
        with stalled(server):
            sender, line = (manager, "pause") if is_pause else (scenery, "unready 6")
            sender.send(f"heartbeat 5000\n{line}")
            time.sleep(1.1)
        signals = [scenery.read() for _ in range(3)]
        paused = ["PAUSED", "STANDBY 6 3 ship=out", "FOLLOW 6 0"]
        assert signals == (paused if is_pause else ["OK", "OK", "HELD 6"]), signals
