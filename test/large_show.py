#!/usr/bin/env python3
"""Runs a show that's far larger than a real one, and prints how long each part takes."""
import contextlib
import random
import time

from harness import Client, assignments, chain, running_broker

DEPARTMENTS = [f"department-{i}" for i in range(10)]
SETTINGS = [f"channel-{i}" for i in range(2000)]
CUES, CUES_PER_SCENE, OPERATORS = 5000, 50, 200
CHAIN = range(4000, CUES)  # Each of these cues starts the next, with no delay.

rng = random.Random(1)
cues = [
    {
        "name": str(number),
        "confirm": number < 200,
        "set": {
            department: {name: str(rng.randrange(256)) for name in rng.sample(SETTINGS, 20)}
            for department in rng.sample(DEPARTMENTS, 2)
        },
    }
    for number in range(CUES)
]
chain(cues[CHAIN.start :])
sheet = {
    "departments": {department: dict.fromkeys(SETTINGS, "0") for department in DEPARTMENTS},
    "scenes": [
        {"name": f"scene-{first}", "cues": cues[first : first + CUES_PER_SCENE]}
        for first in range(0, CUES, CUES_PER_SCENE)
    ],
}


@contextlib.contextmanager
def timed(what):
    started = time.monotonic()
    yield
    print(f"{what}: {time.monotonic() - started:.3f} s")


def played(cue_count, department):
    settings = dict(sheet["departments"][department])
    for cue in cues[:cue_count]:
        settings.update(cue["set"].get(department, {}))
    return settings


def expect_goes(operator, numbers):
    """Reads up to the operator's last go among these cues, and checks each one."""
    for number in numbers:
        if (changes := cues[number]["set"].get(operator.role)) is not None:
            assert operator.read_go() == (str(number), changes)


with running_broker(sheet) as server:
    operators = [Client(DEPARTMENTS[i % len(DEPARTMENTS)]) for i in range(OPERATORS)]
    heads = {department: Client(department) for department in DEPARTMENTS}
    manager = Client("manager")

    top, last = CUES - CUES_PER_SCENE, CUES - 1
    for place, count in [(f"scene-{top}", top), (f"scene-{top} {last}", last)]:
        with timed(f"jump to {place}"):
            manager.ask(f"jump {place}")
        expected = {department: played(count, department) for department in DEPARTMENTS}
        for operator in operators:
            assert operator.read() == f"JUMP {place}"
            assert assignments(operator.read().split()[1:]) == expected[operator.role]

    with timed("200 confirmed cues"):
        for cue in cues[:200]:
            _, name, call = manager.ask(f"standby {cue['name']}")[0].split()
            for department in cue["set"]:
                heads[department].ask(f"ready {name} {call}")
            manager.ask(f"go {name}")
    for operator in operators:
        expect_goes(operator, range(200))

    with timed("a chain of 1,000 follow-ons"):
        manager.ask(f"standby {CHAIN[0]}")
        manager.ask(f"go {CHAIN[0]}")
        manager.read_until(f"GO {CHAIN[-1]}")
    for operator in operators:
        expect_goes(operator, CHAIN)

    for operator in [*operators, *heads.values()]:
        operator.close()

    # An operator who never reads is dropped, and the manager isn't held up meanwhile.
    deaf = Client(DEPARTMENTS[0])
    nobody = "CREW " + " ".join(f"{department}=0" for department in DEPARTMENTS)
    while manager.ask("status")[-1] != nobody.replace("=0", "=1", 1):
        pass
    with timed("dropping an operator who doesn't read"):
        assert any(nobody in manager.ask("jump scene-0") for _ in range(5000))

    with timed("putting every cue on standby"):
        for cue in cues:
            manager.ask(f"standby {cue['name']}")
    assert len(manager.ask("status")) == 1 + 2 * CUES
    with timed("pausing with every cue on standby"):
        lines = manager.ask("pause")
    assert lines == ["PAUSED", *manager.ask("status")[2:]] and len(lines) == 1 + 2 * CUES
    assert manager.ask("resume") == ["RESUMED"]

    # The latecomer joined after that pause, but not after the next.
    latecomer = Client(DEPARTMENTS[0])
    own = [cue["name"] for cue in cues if latecomer.role in cue["set"]]
    with timed(f"{len(own)} short readies"):
        for name in own:
            assert latecomer.ask(f"ready {name}") == []
    assert manager.ask("pause").index("PAUSED") == 1 + len(own)  # after CREW, and each BOARD
    assert latecomer.read() == "PAUSED"
    calls = dict(latecomer.read().split()[1:3] for _ in own)
    latecomer.send(f"ready {own[-1]}")
    assert latecomer.read() == "ERR stale_call"
    latecomer.ask(f"ready {own[0]} {calls[own[0]]}")
    latecomer.ask(f"ready {own[-1]}")

    # A go waits for an unready that's behind heartbeats, though each of those is slow here.
    cue = cues[int(own[0])]
    (other,) = [Client(role) for role in cue["set"] if role != latecomer.role]
    other.ask(f"ready {own[0]}")
    manager.ask("resume")
    with timed("a go behind 100 heartbeats"):
        latecomer.send("heartbeat 60000\n" * 100 + f"unready {own[0]}")
        manager.send(f"go {own[0]}")
        assert manager.read().startswith(f"BOARD {own[0]} ready={other.role} ")
        assert manager.read() == "ERR not_ready"
    for operator in [latecomer, other]:
        operator.close()
    manager.read_until(nobody)

    assert len(manager.ask("jump scene-0")) == CUES + 1

    server.terminate()
    assert manager.read() == "BYE shutting_down"
    manager.close()
    assert server.wait(10) == 0
