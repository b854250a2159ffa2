#!/usr/bin/env python3
"""Checks the speed of timelines and spans, and runs twenty watches, with 2,000,000 records stored."""
import time

from peers import Client, Server, record

BUILD, UNITS, STORED = b"\xaa", 20, 2_000_000
WATCHES = 20


def fill(server, client):
    """Unit 0's first records come last, so that a span at the end has both ends of its boot."""
    dictionary = {"build": BUILD.hex(), "messages": [{"number": 1, "text": "{speed:u16} km/h"}]}
    assert client.upload(dictionary) == "OK stored aa"
    starts = [(unit, first) for first in range(0, STORED // UNITS, 50) for unit in range(UNITS)]
    records = record(1, b"\1\0") * 50
    datagrams = [(unit, 1, first, BUILD, records) for unit, first in starts[1:] + starts[:1]]
    for part in [datagrams[:-20], datagrams[-20:]]:
        server.transmit_all(part, wait_every=100)
        server.wait_until_saved()
        time.sleep(0.01)  # so that the last 1,000 records have listed times of their own


def best_time(client, request, last_line):
    times = []
    for _ in range(3):
        start = time.monotonic()
        assert client.ask(request)[-1] == last_line, request
        times.append(time.monotonic() - start)
    print(f"{min(times):.3f} s for {request}")
    return min(times)


def check_listings(client):
    whole = best_time(client, "READ WHERE speed > 5", "OK 0 undecoded=0")
    since = client.ask("TIMELINE last=1000")[0].split()[0]
    for request, last_line in [
        ("TIMELINE last=20", "OK 20"),
        (f"TIMELINE since={since}", "OK 1000"),
        (f"READ since={since}", "OK 1000"),
        (f"UNDECODED since={since}", "OK 0"),
    ]:
        assert best_time(client, request, last_line) < whole / 10


def check_watches(server, client):
    """The server sets the pace here. slow/pace.py holds it to the clock."""
    watches = [Client() for _ in range(WATCHES)]
    for watch in watches:
        watch.watch("WHERE speed > 0")
    records = record(1, b"\1\0") * 10
    datagrams = [(unit, 2, first, BUILD, records) for first in range(0, 500, 10) for unit in range(UNITS)]
    server.transmit_all(datagrams, wait_every=UNITS)
    server.wait_until_saved()

    expected = sorted(client.ask("TIMELINE last=10000")[:-1])
    for watch in watches:
        *lines, last_line = watch.ask("")
        assert sorted(lines) == expected and last_line == "OK 10000 undecoded=0"


if __name__ == "__main__":
    with Server() as server:
        client = server.client
        fill(server, client)
        check_listings(client)
        check_watches(server, client)
