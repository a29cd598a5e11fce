"""How the scripts here run the built program on a toy archive. It isn't a script itself."""

import hashlib
import json
import os
import subprocess
import sys
import time
from contextlib import contextmanager
from pathlib import Path

sys.path.insert(0, str(Path(__file__).resolve().parent.parent / "demo"))
from toy_archive import Archive, Handler  # The scripts take these from here.


@contextmanager
def running(archive, *flags, before=(), stdout=subprocess.DEVNULL, stderr=subprocess.DEVNULL):
    """Starts the program, and kills it when the block ends. `before` goes ahead of the catalog."""
    command = [os.environ["PROGRAM"], *before, *archive.arguments(), *flags]
    with subprocess.Popen(command, stdout=stdout, stderr=stderr, text=True) as process:
        try:
            yield process
        finally:
            process.kill()


def run(archive, *flags, before=(), timeout=60):
    """Runs the program to its end, and returns its exit code and output."""
    pipe = subprocess.PIPE
    with running(archive, *flags, before=before, stdout=pipe, stderr=pipe) as process:
        stdout, stderr = process.communicate(timeout=timeout)
    return subprocess.CompletedProcess(process.args, process.returncode, stdout, stderr)


def repair(archive, *flags):
    """Expects a full repair, and checks the result without the program's help."""
    start = time.monotonic()
    result = run(archive, *flags, timeout=120)
    print(f"{archive.folder}: {time.monotonic() - start:.1f} s")
    assert result.returncode == 0, result.stdout[:2000] + result.stderr[-2000:]

    for file in (archive.folder / "catalog").iterdir():
        taken = set()
        for r, row in enumerate(json.loads(file.read_text())["blocks"]):
            for c, block in enumerate(row):
                [server] = [copy["server"] for copy in block["copies"]]
                contents = archive.held[server, f"{file.stem}.r{r}c{c}"]
                assert hashlib.sha256(contents).hexdigest() == block["sha256"]
                lines = {("row", r, server[:-1]), ("column", c, server[:-1])}
                assert not lines & taken, f"{file.stem}.r{r}c{c} shares a rack"
                taken |= lines
    return result.stdout
