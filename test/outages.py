#!/usr/bin/env python3
"""Expects an outage among 800 servers to cost little computing. An argument sets the number of
observations."""

import resource
import string
import subprocess
import sys
import time
from itertools import islice

sys.dont_write_bytecode = True
from launch import Archive, Handler, run, running

COUNT = int(sys.argv[1]) if len(sys.argv) > 1 else 600


class Timed(Handler):
    """Notes how long the first upload came after the last HEAD. From then on, the `dying`
    servers hang up."""

    def parse_request(self):
        if not super().parse_request():
            return False
        if self.command == "HEAD":
            self.server.last_head = time.monotonic()
        if self.command == "PUT" and self.server.delay is None:
            self.server.delay = time.monotonic() - self.server.last_head
        if self.server.delay is not None and self.key()[0] in self.server.dying:
            self.close_connection = True
            return False
        return True


def large_archive(folder):
    archive = Archive(folder, racks=20, letters=string.ascii_letters[:40])
    archive.RequestHandlerClass, archive.delay, archive.dying = Timed, None, []
    for number in range(COUNT):
        archive.add(f"scan-{number}", rows=4, columns=4, size=16)
    return archive


def in_racks(archive, *racks):
    return [name for name in archive.servers if int(name[1:-1]) in racks]


def time_computed():
    """The seconds that the runs which have ended spent computing."""
    return resource.getrusage(resource.RUSAGE_CHILDREN).ru_utime


def timed_run(archive, *flags):
    before = time_computed()
    result = run(archive, *flags, timeout=600)
    assert result.returncode in (0, 1, 3), result.stderr[-2000:]
    return result.stdout, time_computed() - before


def repairs_begin_soon_after_the_survey():
    archive = large_archive("racks")
    archive.list_servers(refusing=in_racks(archive, 0, 5, 10, 15))
    with running(archive) as process:
        while archive.delay is None and process.poll() is None:
            time.sleep(0.1)
    print(f"four racks refuse: the first upload came after {archive.delay:.1f} s")
    assert archive.delay < 2


def a_run_that_reaches_no_server_is_like_a_dry_run():
    archive = large_archive("all")
    archive.list_servers(refusing=archive.servers)
    dry_report, dry_time = timed_run(archive, "--dry-run")
    report, seconds = timed_run(archive)
    print(f"all refuse: it computed for {seconds:.1f} s, and a dry run for {dry_time:.1f} s")
    assert report == dry_report and report.endswith(f" {COUNT} beyond repair\n")
    assert seconds < 2 * dry_time + 1


def servers_that_die_during_the_repairs_cost_little_each():
    archive = large_archive("dying")
    archive.list_servers(failed=in_racks(archive, 1))
    archive.dying = in_racks(archive, 0, 5, 10, 15)
    _, dry_time = timed_run(archive, "--dry-run")

    before = time_computed()
    with running(archive, "--slots", "16", stderr=subprocess.PIPE) as process:
        lost = list(islice((line for line in process.stderr if "giving up on" in line), 150))
    seconds = time_computed() - before
    print(f"four racks die: it computed for {seconds:.1f} s, and a dry run for {dry_time:.1f} s")
    assert len(lost) == 150 and seconds < 3.5 * dry_time


repairs_begin_soon_after_the_survey()
a_run_that_reaches_no_server_is_like_a_dry_run()
servers_that_die_during_the_repairs_cost_little_each()
