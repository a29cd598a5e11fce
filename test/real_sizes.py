#!/usr/bin/env python3
"""Runs the built program against real sockets, with large inputs."""

import sys

sys.dont_write_bytecode = True
from launch import Archive, repair, run


def retire(archive, servers, *flags):
    """Drains these servers, and expects every block to end up with just one copy."""
    count = len({name for _, name in archive.held})
    archive.list_servers(draining=servers)
    report = repair(archive, *flags)
    assert report.count("safe to retire") == len(servers) and len(archive.held) == count
    assert not any(server in servers for server, _ in archive.held)


def three_of_twenty_servers_are_retired():
    archive = Archive("retire", racks=10)
    for number in range(300):
        archive.add(f"scan-{number}", rows=3, columns=3, size=256)
    retire(archive, ["r0a", "r0b", "r1a"], "--slots", "16")


def a_crowded_grid_is_rebalanced():
    archive = Archive("crowded", racks=40)
    archive.add("m87", rows=12, columns=12, size=256, spread=4)
    retire(archive, [], "--rebalance")


def many_observations():
    archive = Archive("many", racks=10)
    for number in range(500):
        archive.add(f"scan-{number}", rows=4, columns=4, size=256)
    archive.list_servers(failed=["r0a", "r0b"])
    repair(archive, "--slots", "16")


def two_of_many_observations_are_named():
    archive = Archive("named", racks=10)
    for number in range(1500):
        keys = archive.add(f"scan-{number}", rows=4, columns=4, size=16)
        del archive.held[keys[0, 0]]
    files = list((archive.folder / "catalog").iterdir())
    before = {file: file.read_bytes() for file in files}

    result = run(archive, "--only", "scan-12", "--verify", before=["--only", "scan-7"])
    assert result.returncode == 0, result.stdout[:2000] + result.stderr[-2000:]
    assert result.stdout.splitlines() == [
        "scan-12: fully protected, 1 block rebuilt",
        "scan-7: fully protected, 1 block rebuilt",
        "2 fully protected, 0 merely readable, 0 beyond repair",
    ]
    assert {name.partition(".")[0] for name in archive.asked} == {"scan-7", "scan-12"}
    changed = {file.stem for file in files if file.read_bytes() != before[file]}
    assert changed == {"scan-7", "scan-12"}


def large_blocks():
    archive = Archive("large", racks=4)
    keys = archive.add("m87", rows=2, columns=2, size=32 << 20)
    del archive.held[keys[0, 0]], archive.held[keys[0, 1]], archive.held[keys[1, 0]]
    repair(archive, "--verify")
    retire(archive, [keys[1, 1][0]])


def wide_grid_with_a_long_chain():
    archive = Archive("wide", racks=36)
    keys = archive.add("m87", rows=32, columns=32, size=256)
    for at in range(32):
        del archive.held[keys[at, at]], archive.held[keys[at, at + 1]]
    repair(archive)


many_observations()
two_of_many_observations_are_named()
three_of_twenty_servers_are_retired()
a_crowded_grid_is_rebalanced()
large_blocks()
wide_grid_with_a_long_chain()
