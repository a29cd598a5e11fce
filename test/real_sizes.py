#!/usr/bin/env python3
"""Runs the built program against real sockets, with large inputs and with slow transfers."""

import hashlib
import json
import os
import subprocess
import sys
import time
from pathlib import Path

sys.dont_write_bytecode = True
sys.path.insert(0, str(Path(__file__).resolve().parent.parent / "demo"))
from toy_archive import Archive


def repair(archive, *flags):
    """Expects a full repair, and checks the result without the program's help."""
    start = time.monotonic()
    command = [os.environ["PROGRAM"], *archive.arguments(), *flags]
    run = subprocess.run(command, capture_output=True, text=True, timeout=120)
    print(f"{archive.folder}: {time.monotonic() - start:.1f} s")
    assert run.returncode == 0, run.stdout[:2000] + run.stderr[-2000:]

    for file in (archive.folder / "catalog").iterdir():
        taken = set()
        for r, row in enumerate(json.loads(file.read_text())["blocks"]):
            for c, block in enumerate(row):
                [server] = [copy["server"] for copy in block["copies"]]
                contents = archive.held[server, f"{file.stem}.r{r}c{c}"]
                assert hashlib.sha256(contents).hexdigest() == block["sha256"]
                lines = {("row", r, server[:-1]), ("column", c, server[:-1])}
                assert not lines & taken, f"{file.stem}.r{r}c{c} shares a rack"
                taken |= lines
    return run.stdout


def retire(archive, servers, *flags):
    """Drains these servers, and expects every block to end up with just one copy."""
    count = len({name for _, name in archive.held})
    archive.list_servers(draining=servers)
    report = repair(archive, *flags)
    assert report.count("safe to retire") == len(servers) and len(archive.held) == count
    assert not any(server in servers for server, _ in archive.held)


def three_of_twenty_servers_are_retired():
    archive = Archive("retire", racks=10)
    for number in range(300):
        archive.add(f"scan-{number}", rows=3, columns=3, size=256)
    retire(archive, ["r0a", "r0b", "r1a"], "--slots", "16")


def a_crowded_grid_is_rebalanced():
    archive = Archive("crowded", racks=40)
    archive.add("m87", rows=12, columns=12, size=256, spread=4)
    retire(archive, [], "--rebalance")


def many_observations():
    archive = Archive("many", racks=10)
    for number in range(500):
        archive.add(f"scan-{number}", rows=4, columns=4, size=256)
    archive.list_servers(failed=["r0a", "r0b"])
    repair(archive, "--slots", "16")


def two_of_many_observations_are_named():
    archive = Archive("named", racks=10)
    for number in range(1500):
        keys = archive.add(f"scan-{number}", rows=4, columns=4, size=16)
        del archive.held[keys[0, 0]]
    files = list((archive.folder / "catalog").iterdir())
    before = {file: file.read_bytes() for file in files}

    command = [os.environ["PROGRAM"], "--only", "scan-7", *archive.arguments(), "--only", "scan-12"]
    run = subprocess.run([*command, "--verify"], capture_output=True, text=True, timeout=60)
    assert run.returncode == 0, run.stdout[:2000] + run.stderr[-2000:]
    assert run.stdout.splitlines() == [
        "scan-12: fully protected, 1 block rebuilt",
        "scan-7: fully protected, 1 block rebuilt",
        "2 fully protected, 0 merely readable, 0 beyond repair",
    ]
    assert {name.partition(".")[0] for name in archive.asked} == {"scan-7", "scan-12"}
    changed = {file.stem for file in files if file.read_bytes() != before[file]}
    assert changed == {"scan-7", "scan-12"}


def large_blocks():
    archive = Archive("large", racks=4)
    keys = archive.add("m87", rows=2, columns=2, size=32 << 20)
    del archive.held[keys[0, 0]], archive.held[keys[0, 1]], archive.held[keys[1, 0]]
    repair(archive, "--verify")
    retire(archive, [keys[1, 1][0]])


def wide_grid_with_a_long_chain():
    archive = Archive("wide", racks=36)
    keys = archive.add("m87", rows=32, columns=32, size=256)
    for at in range(32):
        del archive.held[keys[at, at]], archive.held[keys[at, at + 1]]
    repair(archive)


def a_trickle_is_a_stall():
    archive = Archive("trickle", racks=3)
    keys = archive.add("m87", rows=2, columns=1, size=1 << 20)
    del archive.held[keys[0, 0]]
    archive.pace[keys[0, 1]] = (1, 0.05)  # This would take 14 hours.
    repair(archive, "--stall", "500ms")


def a_trickle_gives_way_to_a_row_that_met_damage():
    archive = Archive("damage", racks=5)
    keys = archive.add("vela", rows=2, columns=2, size=64)
    del archive.held[keys[0, 0]]
    archive.held[keys[0, 1]] = bytes(64)
    archive.pace[keys[1, 0]] = (1, 1)  # This would take a minute.
    start = time.monotonic()
    repair(archive, "--stall", "500ms", "--slots", "1")
    assert time.monotonic() - start < 20


def a_trickle_in_the_survey_is_given_up_on():
    archive = Archive("survey", racks=3)
    keys = archive.add("m87", rows=1, columns=1, size=1 << 20)
    archive.pace[keys[0, 1]] = (1, 0.05)  # This would take 14 hours.
    lost = archive.add("vela", rows=1, columns=1, size=256)[0, 0]
    del archive.held[lost]
    command = [os.environ["PROGRAM"], *archive.arguments(), "--verify", "--timeout", "2s"]
    run = subprocess.run(command, capture_output=True, text=True, timeout=60)
    assert "vela: fully protected, 1 block rebuilt" in run.stdout, run.stdout + run.stderr


def a_steady_read_may_outlast_the_timeout():
    archive = Archive("steady", racks=3)
    keys = archive.add("m87", rows=1, columns=1, size=4 << 20)
    del archive.held[keys[0, 1]]
    archive.pace[keys[0, 0]] = (64 << 10, 0.1)  # This takes 6 s, and there's no other direction.
    repair(archive, "--timeout", "4s")


def small_pieces_add_up_to_progress():
    archive = Archive("pieces", racks=3)
    keys = archive.add("m87", rows=1, columns=1, size=1 << 20)
    archive.pace = {key: (8 << 10, 1 / 32) for key in archive.held}  # This is 256 KiB/s.
    del archive.held[keys[0, 0]]
    repair(archive, "--timeout", "1s")


many_observations()
two_of_many_observations_are_named()
three_of_twenty_servers_are_retired()
a_crowded_grid_is_rebalanced()
large_blocks()
wide_grid_with_a_long_chain()
a_trickle_is_a_stall()
a_trickle_gives_way_to_a_row_that_met_damage()
a_trickle_in_the_survey_is_given_up_on()
a_steady_read_may_outlast_the_timeout()
small_pieces_add_up_to_progress()
