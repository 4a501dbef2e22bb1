#!/usr/bin/env python3
"""An operator whose machine stops answering, with no close, loses their ready within seconds."""
import ctypes
import json
import os
import socket
import struct
import subprocess
import sys
import time

if sys.platform != "linux":
    open(os.environ["SKIP_FILE"], "w").write("needs Linux's socket filters")
    sys.exit(0)

PORT = int(os.environ["PORT"])


def join(role):
    connection = socket.create_connection(("127.0.0.1", PORT), timeout=20)
    lines = connection.makefile("r")

    def send(line):
        connection.sendall(f"{line}\n".encode())
        while (reply := lines.readline()) != "OK\n":
            assert reply and not reply.startswith("ERR"), reply

    send(f"join play {role} the-secret-of-{role}")
    return connection, lines, send


def ignore_all_packets(connection):
    """Has this one socket drop whatever arrives, so that it acknowledges nothing."""
    SO_ATTACH_FILTER, RETURN = 26, 6
    program = ctypes.create_string_buffer(struct.pack("HBBI", RETURN, 0, 0, 0))
    option = struct.pack("HP", 1, ctypes.addressof(program))
    connection.setsockopt(socket.SOL_SOCKET, SO_ATTACH_FILTER, option)


os.mkdir("sheets")
with open("sheets/play.json", "w") as file:
    cue = {"name": "1", "confirm": True, "set": {"scenery": {"trap": "open"}}}
    departments = {"scenery": {"trap": "shut"}}
    json.dump({"departments": departments, "scenes": [{"name": "a", "cues": [cue]}]}, file)

tokens = ",".join(f"play/{role}:the-secret-of-{role}" for role in ["manager", "scenery"])
server = subprocess.Popen(
    [os.environ["PROGRAM"], "--listen", f"127.0.0.1:{PORT}", "--sheets", "sheets"],
    env={**os.environ, "CUE_TOKENS": tokens},
    stdout=subprocess.PIPE,
)
try:
    assert server.stdout.readline().startswith(b"listening")
    operator, _, operator_send = join("scenery")
    manager, board, manager_send = join("manager")
    manager_send("standby 1")
    operator_send("ready 1 1")
    assert board.readline() == "BOARD 1 ready=scenery waiting=\n"

    ignore_all_packets(operator)
    pulled = time.monotonic()
    assert board.readline() == "BOARD 1 ready= waiting=scenery\n"
    elapsed = time.monotonic() - pulled
    print(f"noticed after {elapsed:.1f} s")
    assert elapsed < 10

    # The manager was just as silent, and is still connected.
    assert board.readline() == "CREW scenery=0\n"
    manager.sendall(b"go 1\n")
    assert board.readline() == "ERR not_ready\n"
finally:
    server.kill()
