"""Starts the built broker, and joins clients to it."""
import contextlib
import json
import os
import socket
import subprocess

PORT = int(os.environ["PORT"])


@contextlib.contextmanager
def running_broker(sheet, before_start=None):
    """Serves `sheet` as the production "play". `before_start` runs in the broker's process."""
    os.mkdir("sheets")
    with open("sheets/play.json", "w") as file:
        json.dump(sheet, file)

    roles = ["manager", *sheet["departments"]]
    tokens = ",".join(f"play/{role}:the-secret-of-{role}" for role in roles)
    server = subprocess.Popen(
        [os.environ["PROGRAM"], "--listen", f"127.0.0.1:{PORT}", "--sheets", "sheets"],
        env={**os.environ, "CUE_TOKENS": tokens},
        stdout=subprocess.PIPE,
        preexec_fn=before_start,
    )
    try:
        assert server.stdout.readline().startswith(b"listening")
        yield server
    finally:
        server.kill()


class Client:
    def __init__(self, role):
        self.role = role
        self.socket = socket.create_connection(("127.0.0.1", PORT), timeout=30)
        self.lines = self.socket.makefile("r")
        self.ask(f"join play {role} the-secret-of-{role}")

    def send(self, line):
        self.socket.sendall(f"{line}\n".encode())

    def read(self):
        line = self.lines.readline()
        assert line.endswith("\n"), f"{self.role} was disconnected"
        return line[:-1]

    def ask(self, line):
        """Sends a command that has to succeed, and returns the lines before its OK."""
        self.send(line)
        lines = []
        while (reply := self.read()) != "OK":
            assert not reply.startswith("ERR"), f"{line}: {reply}"
            lines.append(reply)
        return lines
