#!/usr/bin/env python3
"""Runs the built server over real sockets: on the longest coast, with a week in which no two
neighboring values match, for many forecasters at once, and across a kill."""
import json
import os
import socket
import subprocess
import time
from concurrent.futures import ThreadPoolExecutor

STRETCHES, HOURS = 100, 168
PORT = int(os.environ["PORT"])
TOKEN = "a-token-for-this-test-only"
OFFICE = {
    "coast": {"points": [f"Point {n}".ljust(40, "x") for n in range(STRETCHES + 1)]},
    "warnings": [{"name": "gale", "at": {"wind": 15}}, {"name": "fog", "at": {"visibility": 200}}],
    "merge_within": {"direction": 30, "speed": 3, "waves": 0.5},
    "amend_at": {
        "direction": 45, "direction_from_speed": 6, "speed": 5, "waves": 1.5, "visibility_steps": [],
    },
}
VALUES = ["wind nnw 30 waves 12.5 vis 150", "wind sse 10 waves 1.5 vis 12345"]


def start(office=OFFICE):
    with open("office.json", "w") as file:
        json.dump(office, file)
    server = subprocess.Popen(
        [os.environ["PROGRAM"], "--listen", f"127.0.0.1:{PORT}", "--config", "office.json"],
        env={**os.environ, "FORECASTERS": f"ann:{TOKEN}", "DATA": "data"},
        stdout=subprocess.PIPE,
    )
    assert server.stdout.readline().startswith(b"listening")
    return server


def restart(server, office=OFFICE):
    server.kill()
    server.wait()
    return start(office)


class Console:
    def __init__(self):
        self.file = socket.create_connection(("127.0.0.1", PORT), timeout=60).makefile("rw")
        self.file.readline()
        self.run(f"LOGIN {TOKEN}")

    def send(self, command):
        """Returns the reply's body, and its last line."""
        print(command, file=self.file, flush=True)
        body = []
        while (line := self.file.readline()).startswith((" ", "\n")):
            body.append(line)
        return "".join(body), line

    def run(self, command):
        body, status = self.send(command)
        assert status.startswith("OK"), f"{command}: {status}"
        return body

    def issue(self, proof):
        text = self.run(proof)
        self.run("APPROVE")
        return text


def hour(offset):
    return time.strftime("%Y-%m-%dT%H", time.gmtime(STARTED + offset * 3600))


def fill(console, phase):
    """Alternates the values by the hour, and the first hour's along the coast."""
    for offset in range(HOURS):
        console.run(f"SELECT all {hour(offset)} {hour(offset + 1)}")
        console.run(f"SET {VALUES[(offset + phase) % 2]}")
    for stretch in range(1, STRETCHES + 1, 2):
        console.run(f"SELECT {stretch} {hour(0)} {hour(1)}")
        console.run("SET wind calm")


def check_largest():
    console = Console()
    console.run(f"SELECT all now {hour(HOURS)}")
    uncovered = f"  uncovered: no bulletin warns of gale, fog from {hour(0)}\n"
    assert console.run(f"SET {VALUES[0]}") == uncovered

    # No two neighbors have the gale in the same hours, and they all share the fog's line.
    fill(console, 0)
    unissued = console.run("WARNINGS")
    assert unissued.count("  UNISSUED: ") == unissued.count("\n") == STRETCHES + 1
    assert unissued.splitlines()[-1].count("-") == HOURS // 2

    # One SET overwrites them all, and they have to be entered again.
    console.run(f"SELECT all now {hour(HOURS)}")
    assert console.run(f"SET {VALUES[1]}") == unissued.replace("UNISSUED", "OVERWRITTEN")
    fill(console, 0)

    assert console.issue(f"PROOF {hour(HOURS)}").count("\n    ") == STRETCHES * HOURS
    assert console.send(f"PROOF {hour(HOURS - 1)}")[1].startswith("ERR short: bulletin 1 ")

    fill(console, 1)
    console.run(f"SELECT all now {hour(HOURS)}")
    assert console.run("SHOW").count("\n") == STRETCHES * (HOURS + 1)
    assert console.run("CHECK").count("\n") == STRETCHES * (HOURS + 1)
    kinds = [line.split()[0] for line in console.run("WARNINGS").splitlines()]
    assert kinds == ["WARNING:"] * 2 + ["UNISSUED:"] * 2

    consoles = [Console() for _ in range(20)]
    with ThreadPoolExecutor(len(consoles)) as pool:
        proofs = set(pool.map(lambda each: each.run("PROOF"), consoles))
        approvals = list(pool.map(lambda each: each.send("APPROVE")[1], consoles))
    [amendment] = proofs
    assert amendment.count("\n    ") == STRETCHES * HOURS
    assert amendment.count("  NEW WARNING: ") == 2

    # The warnings move into the hours between those that lose them, so nothing can be summed up.
    assert f", in part.\n{unissued.replace('UNISSUED', 'CANCELLED')}\n" in amendment
    assert [status for status in approvals if status.startswith("OK")] == ["OK issued bulletin 2\n"]
    return amendment


def check_calling_off(console):
    """Each warning is lost in every other hour of the week, and takes just one line."""
    console.run(f"SELECT all now {hour(HOURS)}")
    console.run(f"SET {VALUES[1]}")
    points = OFFICE["coast"]["points"]
    first, last = (time.gmtime(STARTED + offset * 3600) for offset in (1, HOURS - 1))
    last_day = time.strftime("next %a" if last.tm_wday == time.gmtime(STARTED).tm_wday else "%a", last)
    label = f"{time.strftime('%a %H-', first)}{last_day} {last.tm_hour + 1:02}"
    block = ["  No warnings."] + [
        f"  CANCELLED: {name}, {points[0]} to {points[-1]}, {label}." for name in ("gale", "fog")
    ]
    for proof in ("PROOF", f"PROOF {hour(HOURS)}"):
        assert console.run(proof).split("\n\n")[1].splitlines() == block


def main():
    global STARTED

    # The counts, and the proofs, hold only within one hour of the server's clock.
    seconds_left = 3600 - time.time() % 3600
    if seconds_left < 40:
        time.sleep(seconds_left + 1)

    STARTED = time.time()
    server = start()
    try:
        amendment = check_largest()
        server = restart(server)
        console = Console()
        assert console.run("BULLETIN") == amendment
        assert console.run("CHECK") == ""
        check_calling_off(console)

        # A bulletin for another coast discards the values of every stretch.
        server = restart(server, {**OFFICE, "coast": {"points": ["Here", "There"]}})
        console = Console()
        console.run(f"SELECT all now {hour(HOURS)}")
        console.run(f"SET {VALUES[1]}")
        console.issue(f"PROOF {hour(HOURS)}")
        server = restart(server)
        console = Console()
        console.run(f"SELECT all now {hour(HOURS)}")
        assert console.run("SHOW").count(f"{hour(0)} {hour(HOURS)}  wind - waves - vis -") == STRETCHES

        server.terminate()
        assert server.wait(20) == 0
    finally:
        server.kill()


main()
