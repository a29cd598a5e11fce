#!/usr/bin/env python3
"""Makes each call of a run trickle in turn, and expects the run to finish its repairs anyway."""

import os
import subprocess
import sys
import time
from concurrent.futures import ThreadPoolExecutor
from pathlib import Path

sys.dont_write_bytecode = True
sys.path.insert(0, str(Path(__file__).resolve().parent.parent / "demo"))
from toy_archive import Archive, Handler

SIZE = 4096  # A trickle of this many bytes takes over 10 minutes.

# What a slow answer sends at once. The rest of it comes a byte at a time.
STARTS = {
    "headers": "HTTP/1.1 200 OK\r\nPadding: ",
    "body": f"HTTP/1.1 200 OK\r\nContent-Length: {SIZE}\r\n\r\n",
    "error page": f"HTTP/1.1 500 Failed\r\nContent-Length: {SIZE}\r\n\r\n",
}


class Trickling(Handler):
    """Lists the calls, and answers the one that's chosen slowly."""

    def parse_request(self):
        if not super().parse_request():
            return False
        call = (self.command, self.path)
        self.server.calls.add(call)
        if call != self.server.slow_call:
            return True

        self.rfile.read(int(self.headers["Content-Length"] or 0))
        self.wfile.write(STARTS[self.server.slow_part].encode())
        for _ in range(SIZE):
            time.sleep(0.2)
            self.wfile.write(b"x")
        return False


def repair(folder, flags, slow_call=None, slow_part=None):
    """Repairs a block of data, and a parity that has only one direction. Returns the calls."""
    archive = Archive(folder, racks=5)
    archive.RequestHandlerClass = Trickling
    archive.calls, archive.slow_call, archive.slow_part = set(), slow_call, slow_part
    keys = archive.add("m87", rows=1, columns=2, size=SIZE)
    del archive.held[keys[0, 0]], archive.held[keys[1, 1]]

    case = f"the {slow_part} of {slow_call} with {flags}"
    command = [os.environ["PROGRAM"], *archive.arguments(), "--timeout", "2s", *flags]
    try:
        run = subprocess.run(command, capture_output=True, text=True, timeout=60)
    except subprocess.TimeoutExpired:
        raise AssertionError(f"the run waits for {case}") from None
    assert run.returncode == 0, f"{case}:\n{run.stderr}{run.stdout}"
    assert slow_call is None or slow_call in archive.calls, f"{case} was never asked for"
    return archive.calls


cases = [
    (flags, (method, path), part)
    for name, flags in {"plain": [], "verify": ["--verify"]}.items()
    for method, path in sorted(repair(name, flags))
    for part in (["headers"] if method == "HEAD" else STARTS)
]
with ThreadPoolExecutor(len(cases)) as pool:
    runs = [pool.submit(repair, f"case-{at}", *case) for at, case in enumerate(cases)]
failures = [str(run.exception()) for run in runs if run.exception()]
assert not failures, "\n".join([*failures, f"{len(failures)} of {len(cases)} cases failed"])
