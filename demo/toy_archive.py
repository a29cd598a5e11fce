"""A toy archive for the demo and the test scripts, with its servers in memory, on loopback."""

import hashlib
import json
import random
import threading
import time
from http.server import BaseHTTPRequestHandler, ThreadingHTTPServer
from pathlib import Path


def xor(blocks):
    total = 0
    for block in blocks:
        total ^= int.from_bytes(block, "little")
    return total.to_bytes(len(blocks[0]), "little")


class Handler(BaseHTTPRequestHandler):
    """Serves /SERVER/BLOCK."""

    protocol_version = "HTTP/1.1"
    disable_nagle_algorithm = True

    def key(self):
        key = tuple(self.path.split("/")[1:])
        self.server.asked.add(key[-1])
        return key

    def answer(self, status, size=0):
        self.send_response(status)
        self.send_header("Content-Length", size)
        self.end_headers()

    def do_HEAD(self):
        block = self.server.held.get(self.key())
        self.answer(200 if block else 404, len(block or b""))
        return block

    def do_GET(self):
        time.sleep(self.server.latency)
        block = self.do_HEAD() or b""
        size, pause = self.server.pace.get(self.key(), (1 << 20, 0))
        for at in range(0, len(block), size):
            if pause:
                time.sleep(pause)
            self.wfile.write(block[at : at + size])

    def do_PUT(self):
        self.server.held[self.key()] = self.rfile.read(int(self.headers["Content-Length"]))
        self.answer(201)

    def do_DELETE(self):
        self.answer(204 if self.server.held.pop(self.key(), None) else 404)

    def log_message(self, *_):
        pass


class Archive(ThreadingHTTPServer):
    """Writes FOLDER/servers.json and FOLDER/catalog. Rack r0 has servers r0a and r0b, and so on."""

    request_queue_size = 1024

    def __init__(self, folder, racks, latency=0, letters="ab"):
        super().__init__(("127.0.0.1", 0), Handler)
        self.folder, self.racks, self.latency, self.letters = Path(folder), racks, latency, letters
        self.servers = [f"r{rack}{letter}" for rack in range(racks) for letter in letters]
        self.held = {}  # By server and block.
        self.asked = set()  # The blocks that any call has named.
        self.pace = {}  # Those that are sent slowly, as a number of bytes and a pause.
        self.random = random.Random(1)
        (self.folder / "catalog").mkdir(parents=True)
        self.list_servers()
        threading.Thread(target=self.serve_forever, daemon=True).start()

    def handle_error(self, *_):
        pass  # The command hangs up on the reads that it no longer needs.

    def list_servers(self, failed=(), draining=(), refusing=()):
        states = {name: "failed" for name in failed} | {name: "draining" for name in draining}
        servers = [
            {
                "name": name,
                "rack": name[:-1],
                "url": f"http://127.0.0.1:{1 if name in refusing else self.server_port}/{name}",
                "state": states.get(name, "active"),
            }
            for name in self.servers
        ]
        (self.folder / "servers.json").write_text(json.dumps(servers, indent=2))
        self.held = {key: block for key, block in self.held.items() if key[0] not in failed}

    def add(self, name, rows, columns, size, spread=None):
        """Stores an observation of random data, on `spread` racks if that's given. Returns each
        block's key in `held`."""
        data = [[self.random.randbytes(size) for _ in range(columns)] for _ in range(rows)]
        grid = [row + [xor(row)] for row in data] + [[xor(column) for column in zip(*data)]]
        first_rack = self.random.randrange(self.racks)
        keys, listed = {}, [[] for _ in grid]
        for r, row in enumerate(grid):
            for c, block in enumerate(row):
                rack = (first_rack + (r + c) % (spread or self.racks)) % self.racks
                server = f"r{rack}{self.random.choice(self.letters)}"
                keys[r, c] = (server, f"{name}.r{r}c{c}")
                self.held[keys[r, c]] = block
                digest = hashlib.sha256(block).hexdigest()
                listed[r].append({"sha256": digest, "copies": [{"server": server}]})

        manifest = json.dumps({"block_size": size, "blocks": listed})
        (self.folder / "catalog" / f"{name}.json").write_text(manifest)
        return keys

    def arguments(self):
        return [str(self.folder / "catalog"), "--servers", str(self.folder / "servers.json")]
