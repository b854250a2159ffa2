#!/usr/bin/env python3
"""Checks the speed of timelines and spans, and runs twenty watches, with 2,000,000 records stored."""
import time

from helpers.peers import Client, Server
from helpers.stores import BUILD, BUSY_UNITS, SPEED_RECORD, save_two_million

WATCHES = 20


def best_time(client, request, last_line):
    times = []
    for _ in range(3):
        start = time.monotonic()
        assert client.ask(request)[-1] == last_line, request
        times.append(time.monotonic() - start)
    print(f"{min(times):.3f} s for {request}")
    return min(times)


def check_listings(client):
    whole = best_time(client, "READ WHERE speed > 5", "OK 0 undecoded=0")
    since = client.ask("TIMELINE last=1000")[0].split()[0]
    for request, last_line in [
        ("TIMELINE last=20", "OK 20"),
        (f"TIMELINE since={since}", "OK 1000"),
        (f"READ since={since}", "OK 1000"),
        (f"UNDECODED since={since}", "OK 0"),
    ]:
        assert best_time(client, request, last_line) < whole / 10


def check_watches(server, client):
    """The server sets the pace here. slow/twenty_watches_delay.py holds it to the clock."""
    watches = [Client() for _ in range(WATCHES)]
    for watch in watches:
        watch.watch("WHERE speed > 0")
    datagrams = [
        (unit, 2, sequence, BUILD, SPEED_RECORD * 10)
        for sequence in range(0, 500, 10)
        for unit in range(BUSY_UNITS)
    ]
    server.transmit_all(datagrams, wait_every=BUSY_UNITS)
    server.wait_until_saved()

    expected = sorted(client.ask("TIMELINE last=10000")[:-1])
    for watch in watches:
        *lines, last_line = watch.ask("")
        assert sorted(lines) == expected and last_line == "OK 10000 undecoded=0"


with Server() as server:
    client = server.client
    save_two_million(server)
    check_listings(client)
    check_watches(server, client)
