"""Starts the built broker, and joins clients to it."""
import contextlib
import ctypes
import json
import os
import socket
import struct
import subprocess
import sys

PORT = int(os.environ["PORT"])


def require_linux():
    if sys.platform != "linux":
        open(os.environ["SKIP_FILE"], "w").write("needs Linux's socket filters")
        sys.exit(0)


def tempest():
    with open(os.path.join(os.path.dirname(__file__), "../sheets/tempest.json")) as file:
        return json.load(file)


@contextlib.contextmanager
def running_broker(sheet, before_start=None):
    """Serves `sheet` as the production "play". `before_start` runs in the broker's process."""
    os.makedirs("sheets", exist_ok=True)
    with open("sheets/play.json", "w") as file:
        json.dump(sheet, file)

    roles = ["manager", *sheet["departments"]]
    tokens = ",".join(f"play/{role}:the-secret-of-{role}" for role in roles)
    server = subprocess.Popen(
        [os.environ["PROGRAM"], "--listen", f"127.0.0.1:{PORT}", "--sheets", "sheets"],
        env={**os.environ, "CUE_TOKENS": tokens},
        stdout=subprocess.PIPE,
        preexec_fn=before_start,
    )
    try:
        assert server.stdout.readline().startswith(b"listening")
        yield server
    finally:
        server.kill()
        server.wait()


class Client:
    def __init__(self, role, receive_buffer=None):
        self.role = role
        self.socket = socket.socket()
        if receive_buffer:
            self.socket.setsockopt(socket.SOL_SOCKET, socket.SO_RCVBUF, receive_buffer)
        self.socket.settimeout(30)
        self.socket.connect(("127.0.0.1", PORT))
        self.lines = self.socket.makefile("r")
        self.ask(f"join play {role} the-secret-of-{role}")

    def send(self, line):
        self.socket.sendall(f"{line}\n".encode())

    def read(self):
        line = self.lines.readline()
        assert line.endswith("\n"), f"{self.role} was disconnected"
        return line[:-1]

    def ask(self, line):
        """Sends a command that has to succeed, and returns the lines before its OK."""
        self.send(line)
        lines = []
        while (reply := self.read()) != "OK":
            assert not reply.startswith("ERR"), f"{line}: {reply}"
            lines.append(reply)
        return lines

    def read_until(self, wanted):
        """Reads up to this line, and returns the lines before it."""
        return list(iter(self.read, wanted))

    def drop_link(self):
        """Has this one socket drop whatever arrives, so that it acknowledges nothing."""
        SO_ATTACH_FILTER, RETURN = 26, 6
        program = ctypes.create_string_buffer(struct.pack("HBBI", RETURN, 0, 0, 0))
        option = struct.pack("HP", 1, ctypes.addressof(program))
        self.socket.setsockopt(socket.SOL_SOCKET, SO_ATTACH_FILTER, option)

    def restore_link(self):
        SO_DETACH_FILTER = 27
        self.socket.setsockopt(socket.SOL_SOCKET, SO_DETACH_FILTER, 0)

    def receive_all(self, patience):
        """Returns the bytes that arrive until the connection ends, or is quiet for this long."""
        self.socket.settimeout(patience)
        received = b""
        with contextlib.suppress(socket.timeout, ConnectionError):
            while more := self.socket.recv(1 << 20):
                received += more
        return received


def full_crew(**scenery_options):
    """Joins the tempest's lights, sound, scenery and manager, and returns them in that order."""
    operators = Client("lights"), Client("sound"), Client("scenery", **scenery_options)
    return *operators, Client("manager")
