"""Builds sheets, starts the built broker, and joins clients to it."""
import collections
import contextlib
import ctypes
import itertools
import json
import os
import signal
import socket
import struct
import subprocess
import sys
import time

PORT = int(os.environ["PORT"])


def require_linux():
    if sys.platform != "linux":
        open(os.environ["SKIP_FILE"], "w").write("needs Linux's socket filters")
        sys.exit(0)


def tempest():
    with open(os.path.join(os.path.dirname(__file__), "../sheets/tempest.json")) as file:
        return json.load(file)


def one_scene(departments, cues):
    return {"departments": departments, "scenes": [{"name": "a", "cues": cues}]}


def chain(cues, delay=0):
    """Has each of these cues start the next, and returns them."""
    for lead, follower in zip(cues, cues[1:]):
        lead["starts"] = {follower["name"]: delay}
    return cues


@contextlib.contextmanager
def running_broker(sheet, before_start=None):
    """Serves `sheet` as the production "play". `before_start` runs in the broker's process."""
    os.makedirs("sheets", exist_ok=True)
    with open("sheets/play.json", "w") as file:
        json.dump(sheet, file)

    roles = ["manager", *sheet["departments"]]
    tokens = ",".join(f"play/{role}:the-secret-of-{role}" for role in roles)
    server = subprocess.Popen(
        [os.environ["PROGRAM"], "--listen", f"127.0.0.1:{PORT}", "--sheets", "sheets"],
        env={**os.environ, "CUE_TOKENS": tokens},
        stdout=subprocess.PIPE,
        preexec_fn=before_start,
    )
    try:
        assert server.stdout.readline().startswith(b"listening")
        yield server
    finally:
        server.kill()
        server.wait()


@contextlib.contextmanager
def stalled(server):
    """Stops the broker's process until the block ends."""
    server.send_signal(signal.SIGSTOP)
    time.sleep(0.1)
    yield
    server.send_signal(signal.SIGCONT)


def assignments(words):
    return dict(word.split("=") for word in words)


Go = collections.namedtuple("Go", "cue changes")


def goes_in(lines):
    """Picks out the GO lines. It takes no more lines than it needs."""
    for line in lines:
        if line.startswith("GO "):
            _, cue, *changes = line.split()
            yield Go(cue, assignments(changes))


class Client:
    def __init__(self, role, receive_buffer=None):
        self.role = role
        self.socket = socket.socket()
        if receive_buffer:
            self.socket.setsockopt(socket.SOL_SOCKET, socket.SO_RCVBUF, receive_buffer)
        self.socket.settimeout(30)
        self.socket.connect(("127.0.0.1", PORT))
        self.lines = self.socket.makefile("r")
        self.ask(f"join play {role} the-secret-of-{role}")

    def send(self, line):
        self.socket.sendall(f"{line}\n".encode())

    def read(self):
        line = self.lines.readline()
        assert line.endswith("\n"), f"{self.role} was disconnected"
        return line[:-1]

    def ask(self, line):
        """Sends a command that has to succeed, and returns the lines before its OK."""
        self.send(line)
        lines = []
        while (reply := self.read()) != "OK":
            assert not reply.startswith("ERR"), f"{line}: {reply}"
            lines.append(reply)
        return lines

    def read_until(self, wanted):
        """Reads up to this line, and returns the lines before it."""
        return list(iter(self.read, wanted))

    def read_go(self):
        """Reads up to the next GO, and returns it."""
        return next(goes_in(iter(self.read, None)))

    def read_cues(self, count):
        """Reads until this many cues have gone, and returns their names."""
        return [self.read_go().cue for _ in range(count)]

    def read_cues_until(self, prefix):
        """Reads up to a line that starts with `prefix`, and returns the cues that went first."""
        lines = itertools.takewhile(lambda line: not line.startswith(prefix), iter(self.read, None))
        return [go.cue for go in goes_in(lines)]

    def close(self):
        self.lines.close()
        self.socket.close()

    def drop_link(self):
        """Has this one socket drop whatever arrives, so that it acknowledges nothing."""
        SO_ATTACH_FILTER, RETURN = 26, 6
        program = ctypes.create_string_buffer(struct.pack("HBBI", RETURN, 0, 0, 0))
        option = struct.pack("HP", 1, ctypes.addressof(program))
        self.socket.setsockopt(socket.SOL_SOCKET, SO_ATTACH_FILTER, option)

    def restore_link(self):
        SO_DETACH_FILTER = 27
        self.socket.setsockopt(socket.SOL_SOCKET, SO_DETACH_FILTER, 0)

    def receive_all(self, patience):
        """Returns the bytes that arrive until the connection ends, or is quiet for this long."""
        self.socket.settimeout(patience)
        received = b""
        with contextlib.suppress(socket.timeout, ConnectionError):
            while more := self.socket.recv(1 << 20):
                received += more
        return received


def full_crew(**scenery_options):
    """Joins the tempest's lights, sound, scenery and manager, and returns them in that order."""
    operators = Client("lights"), Client("sound"), Client("scenery", **scenery_options)
    return *operators, Client("manager")
