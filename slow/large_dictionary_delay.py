#!/usr/bin/env python3
"""Holds watches and timelines of large dictionaries to the clock, with and without a memory limit.

Run it in an empty folder on a quiet machine, with the built server in PROGRAM and a port in PORT.
"""
import pathlib
import shutil
import sys
import time

sys.path.insert(0, str(pathlib.Path(__file__).resolve().parent.parent / "test"))
from helpers.large_builds import LARGE_RECORD, LARGE_TEXT, large_dictionary, upload_large_builds
from helpers.pacing import expect_watches_to_keep_up
from helpers.peers import Client, Server


def timed(what, limit, work):
    start = time.monotonic()
    result = work()
    print(f"{(taken := time.monotonic() - start):.2f} s for {what}")
    assert taken < limit
    return result


def check_side_by_side(server, builds, watch_count, rate, total):
    client = server.client
    upload_large_builds(client, builds, 10_000)
    watches = [Client() for _ in range(watch_count)]
    for watch in watches:
        watch.watch("")

    def datagram_for(n):
        return n % builds, 1, n // builds, bytes([n % builds]), LARGE_RECORD

    expect_watches_to_keep_up(server, watches, rate, total, datagram_for)
    for watch in watches:
        assert watch.ask("") == [f"OK {total}"]
    *lines, last_line = timed("TIMELINE", 1, lambda: client.ask("TIMELINE"))
    assert last_line == f"OK {total}" and all(line.endswith(LARGE_TEXT) for line in lines)


def check_many_boots(server):
    client = server.client
    assert client.upload(large_dictionary(0xAA, 60_000)) == "OK stored aa"
    datagrams = [(unit, nonce, 0, b"\xaa", LARGE_RECORD) for nonce in range(1000) for unit in range(100)]
    server.transmit_all(datagrams, wait_every=100)
    server.wait_until_saved()

    *lines, last_line = timed("TIMELINE", 3, lambda: client.ask("TIMELINE since=1d"))
    assert last_line == "OK 100000"
    assert timed("WATCH", 3, lambda: client.watch("since=1d")) == lines


for memory, check in [
    ("256M", lambda server: check_side_by_side(server, 12, 1, rate=600, total=18_000)),
    (None, check_many_boots),
    ("512M", lambda server: check_side_by_side(server, 6, 20, rate=100, total=600)),
]:
    with Server(memory) as server:
        check(server)
    shutil.rmtree("data")
