#!/usr/bin/env python3
"""A full broker turns newcomers away, and those who have joined carry on with the show."""
import resource
import socket

from harness import PORT, Client, one_scene, running_broker

MAX_FILES = 128


def limit_files():
    resource.setrlimit(resource.RLIMIT_NOFILE, (MAX_FILES, MAX_FILES))


def try_to_join():
    """Returns a new operator's connection, as a file, and the first line that it's sent."""
    with socket.create_connection(("127.0.0.1", PORT), timeout=30) as connection:
        connection.sendall(b"join play scenery the-secret-of-scenery\n")
        lines = connection.makefile("r")
    return lines, lines.readline()


cue = {"name": "1", "confirm": True, "set": {"scenery": {"trap": "open"}}}
sheet = one_scene({"scenery": {"trap": "shut"}}, [cue])
with running_broker(sheet, before_start=limit_files):
    operator = Client("scenery")
    manager = Client("manager")
    manager.ask("standby 1")
    operator.ask("ready 1 1")

    spares = []
    for _ in range(MAX_FILES):
        lines, first = try_to_join()
        if first != "STANDBY 1 1 trap=open\n":
            break
        assert lines.readline() == "OK\n"
        spares.append(lines)
    assert first == "BYE full\n", first
    assert lines.read() == ""
    lines.close()

    # Nobody lost their place or their ready to the newcomer.
    assert manager.ask("go 1")[-2:] == [f"CREW scenery={1 + len(spares)}", "GO 1"]
    assert operator.read() == "GO 1 trap=open"
    assert all(spare.readline() == "GO 1 trap=open\n" for spare in spares)

    spares.pop().close()
    assert manager.read() == f"CREW scenery={1 + len(spares)}"
    assert try_to_join()[1] == "SETTINGS trap=open\n"
