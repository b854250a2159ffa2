#!/usr/bin/env python3
"""Has strace fail the built server's reads of its saved records for 3 s, while units log."""
import os
import pathlib
import shutil
import subprocess
import sys
import time

from helpers.peers import Server
from helpers.stores import BUILD, THOUSAND_VALUES, save_many_units

NEW_UNIT = 5000


def skip(why):
    pathlib.Path(os.environ["SKIP_FILE"]).write_text(why)
    sys.exit(0)


def fail_reads(server, files):
    """Returns the process that does it, once it has begun."""
    command = ["strace", "-f", "-o", "trace", "-p", str(server.process.pid)]
    command += ["-e", "trace=preadv2", "-e", "inject=preadv2:error=EIO"]
    command += [f"--trace-path={path.resolve()}" for path in files]
    strace = subprocess.Popen(command, stderr=subprocess.PIPE, text=True)
    if "attached" not in (line := strace.stderr.readline()):
        skip(line)
    return strace


if not shutil.which("strace"):
    skip("it needs strace")

files = save_many_units()
with Server() as server:
    client = server.client
    with fail_reads(server, files) as strace:
        try:
            assert client.ask("READ boot=700") == ["ERR down"]
            for n in range(20):
                server.transmit(600 + n, 1, 1000, BUILD, THOUSAND_VALUES)
                server.transmit(NEW_UNIT, 1, 1000 * n, BUILD, THOUSAND_VALUES)
                time.sleep(0.15)
        finally:
            strace.terminate()

    dropped = server.wait_until_settled()
    assert client.count_records() + dropped == 1_540_000
    server.transmit(600, 1, 2000, BUILD, THOUSAND_VALUES)
    assert server.wait_until_settled() == dropped
    assert client.ask("READ unit=600 from=2000")[-1] == "OK 1000"
