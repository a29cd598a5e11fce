"""Builds a small archive, damages it, repairs it and retires a server: python3 demo/run.py PROGRAM"""

import subprocess
import sys
import tempfile

from toy_archive import Archive


def restripe(archive, *flags):
    print("\n$ restripe catalog --servers servers.json", *flags, flush=True)
    subprocess.run([sys.argv[1], *archive.arguments(), *flags], timeout=60)


with tempfile.TemporaryDirectory() as folder:
    archive = Archive(folder, racks=5, latency=0.2)
    losses = {
        "andromeda": [],
        "crab": [(1, 1)],
        "cygnus-a": [(0, 0), (0, 1), (1, 0), (1, 1)],
        "vela": [(0, 0), (0, 3), (1, 0)],
    }
    for name, cells in losses.items():
        keys = archive.add(name, rows=3, columns=3, size=1 << 20)
        for cell in cells:
            del archive.held[keys[cell]]
        if name == "crab":
            archive.pace[keys[1, 0]] = (1, 60)  # This read stalls.

    restripe(archive, "--dry-run")
    restripe(archive, "--slots", "2")

    print("\nNow r0a is marked as draining.")
    archive.pace.clear()
    archive.list_servers(draining=["r0a"])
    restripe(archive)
