#!/usr/bin/env python3
"""Runs the built program against real sockets that answer slowly."""

import subprocess
import sys
import time
from concurrent.futures import ThreadPoolExecutor

sys.dont_write_bytecode = True
from launch import Archive, Handler, repair, run

SIZE = 4096  # A trickle of this many bytes takes over 10 minutes.

# What a slow answer sends at once. The rest of it comes a byte at a time.
STARTS = {
    "headers": "HTTP/1.1 200 OK\r\nPadding: ",
    "body": f"HTTP/1.1 200 OK\r\nContent-Length: {SIZE}\r\n\r\n",
    "error page": f"HTTP/1.1 500 Failed\r\nContent-Length: {SIZE}\r\n\r\n",
}


class Trickling(Handler):
    """Lists the calls, and answers the one that's chosen slowly."""

    def parse_request(self):
        if not super().parse_request():
            return False
        call = (self.command, self.path)
        self.server.calls.add(call)
        if call != self.server.slow_call:
            return True

        self.rfile.read(int(self.headers["Content-Length"] or 0))
        self.wfile.write(STARTS[self.server.slow_part].encode())
        for _ in range(SIZE):
            time.sleep(0.2)
            self.wfile.write(b"x")
        return False


def calls_of_a_repair(folder, flags, slow_call=None, slow_part=None):
    """Repairs a block of data, and a parity that has only one direction. Returns the calls."""
    archive = Archive(folder, racks=5)
    archive.RequestHandlerClass = Trickling
    archive.calls, archive.slow_call, archive.slow_part = set(), slow_call, slow_part
    keys = archive.add("m87", rows=1, columns=2, size=SIZE)
    del archive.held[keys[0, 0]], archive.held[keys[1, 1]]

    case = f"the {slow_part} of {slow_call} with {flags}"
    try:
        result = run(archive, "--timeout", "2s", *flags)
    except subprocess.TimeoutExpired:
        raise AssertionError(f"the run waits for {case}") from None
    assert result.returncode == 0, f"{case}:\n{result.stderr}{result.stdout}"
    assert slow_call is None or slow_call in archive.calls, f"{case} was never asked for"
    return archive.calls


def any_one_call_may_trickle():
    cases = [
        (flags, (method, path), part)
        for name, flags in {"plain": [], "verify": ["--verify"]}.items()
        for method, path in sorted(calls_of_a_repair(name, flags))
        for part in (["headers"] if method == "HEAD" else STARTS)
    ]
    with ThreadPoolExecutor(len(cases)) as pool:
        tries = [pool.submit(calls_of_a_repair, f"case-{n}", *case) for n, case in enumerate(cases)]
    failures = [str(tried.exception()) for tried in tries if tried.exception()]
    assert not failures, "\n".join([*failures, f"{len(failures)} of {len(cases)} cases failed"])


def a_trickle_is_a_stall():
    archive = Archive("trickle", racks=3)
    keys = archive.add("m87", rows=2, columns=1, size=1 << 20)
    del archive.held[keys[0, 0]]
    archive.pace[keys[0, 1]] = (1, 0.05)  # This would take 14 hours.
    repair(archive, "--stall", "500ms")


def a_trickle_gives_way_to_a_row_that_met_damage():
    archive = Archive("damage", racks=5)
    keys = archive.add("vela", rows=2, columns=2, size=64)
    del archive.held[keys[0, 0]]
    archive.held[keys[0, 1]] = bytes(64)
    archive.pace[keys[1, 0]] = (1, 1)  # This would take a minute.
    start = time.monotonic()
    repair(archive, "--stall", "500ms", "--slots", "1")
    assert time.monotonic() - start < 20


def a_trickle_in_the_survey_is_given_up_on():
    archive = Archive("survey", racks=3)
    keys = archive.add("m87", rows=1, columns=1, size=1 << 20)
    archive.pace[keys[0, 1]] = (1, 0.05)  # This would take 14 hours.
    lost = archive.add("vela", rows=1, columns=1, size=256)[0, 0]
    del archive.held[lost]
    result = run(archive, "--verify", "--timeout", "2s")
    assert "vela: fully protected, 1 block rebuilt" in result.stdout, result.stdout + result.stderr


def a_steady_read_may_outlast_the_timeout():
    archive = Archive("steady", racks=3)
    keys = archive.add("m87", rows=1, columns=1, size=4 << 20)
    del archive.held[keys[0, 1]]
    archive.pace[keys[0, 0]] = (64 << 10, 0.1)  # This takes 6 s, and there's no other direction.
    repair(archive, "--timeout", "4s")


def small_pieces_add_up_to_progress():
    archive = Archive("pieces", racks=3)
    keys = archive.add("m87", rows=1, columns=1, size=1 << 20)
    archive.pace = {key: (8 << 10, 1 / 32) for key in archive.held}  # This is 256 KiB/s.
    del archive.held[keys[0, 0]]
    repair(archive, "--timeout", "1s")


any_one_call_may_trickle()
a_trickle_is_a_stall()
a_trickle_gives_way_to_a_row_that_met_damage()
a_trickle_in_the_survey_is_given_up_on()
a_steady_read_may_outlast_the_timeout()
small_pieces_add_up_to_progress()
