#!/usr/bin/env python3
"""Checks that twenty watches keep up with 10,000 records a second for a minute.

It has 2,000,000 records stored, and gives each new one its own datagram, which is the most work.
Run it in an empty folder on a quiet machine, with the built server in PROGRAM and a port in PORT.
"""
import pathlib
import selectors
import sys
import time

sys.path.insert(0, str(pathlib.Path(__file__).resolve().parent.parent / "test"))
from peers import Client, Server, record
from scale import BUILD, UNITS, WATCHES, fill

RATE, TOTAL = 10_000, 600_000

with Server() as server:
    client = server.client
    fill(server, client)
    watches = [Client() for _ in range(WATCHES)]
    reading = selectors.DefaultSelector()
    for watch in watches:
        watch.watch("WHERE speed > 0")
        reading.register(watch.tcp, selectors.EVENT_READ)

    shown = {watch.tcp: 0 for watch in watches}
    start, sent, worst_delay = time.monotonic(), 0, 0
    while (least := min(shown.values())) < TOTAL:
        elapsed = time.monotonic() - start
        worst_delay = max(worst_delay, elapsed - least / RATE)
        assert worst_delay < 1, f"a watch has shown {least} of {sent} records"
        for number in range(sent, min(int(elapsed * RATE), TOTAL, sent + 200)):
            server.transmit(number % UNITS, 2, number // UNITS, BUILD, record(1, b"\1\0"))
            sent += 1
        for key, _ in reading.select(0.001):
            shown[key.fileobj] += key.fileobj.recv(1 << 20).count(b"\n")

    server.wait_until_saved()
    for watch in watches:
        assert watch.ask("") == [f"OK {TOTAL} undecoded=0"]
    print(f"the longest delay was {worst_delay:.2f} s")
