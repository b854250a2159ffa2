#!/usr/bin/env python3
"""Sends bursts under a memory limit, and checks that every record that waits comes to be saved."""
import shutil
import time

from helpers.large_builds import LARGE_RECORD, WATCHED_UNIT, expect_shown, watch_builds
from helpers.peers import Server, record

RECORDS = 21_000


def send_burst(server, units=40, pause=0.002):
    for unit in range(units):
        server.wait_for_socket_room()
        server.transmit(unit, 1, 0, b"", record(2) * RECORDS)
        time.sleep(pause)


def check_under_watch(server, client):
    watch = watch_builds(server, 28)
    send_burst(server)
    server.wait_until_saved()
    assert sum(line.endswith(f" records={RECORDS} lost=0") for line in client.ask("BOOTS")) == 40
    assert watch.ask("") == ["OK 84"]


def check_watch_goes_on(server, client):
    watch = watch_builds(server, 12)
    send_burst(server)
    server.wait_until_saved()
    server.transmit(WATCHED_UNIT, 0, 3, b"\0", LARGE_RECORD)
    expect_shown(watch)
    assert watch.ask("") == ["OK 37"]


def check_full_disk(server, client):
    watch = watch_builds(server, 12)
    server.set_disk_full(True)
    send_burst(server)
    time.sleep(10)
    assert client.ask("STATUS") == ["OK datagrams=76 unreadable=0 unsaved=840000 dropped=0"]
    server.set_disk_full(False)
    server.wait_until_saved()
    assert watch.ask("") == ["OK 36"]


def check_small_limit(server, client, units, pause):
    send_burst(server, units, pause)
    dropped = server.wait_until_counted()
    assert server.wait_until_settled() == dropped
    assert client.count_records() + dropped == units * RECORDS
    server.transmit(units, 1, 0, b"", record(2) * RECORDS)
    assert server.wait_until_settled() == dropped
    assert client.count_records() + dropped == (units + 1) * RECORDS


CASES = [
    ("256M", check_under_watch),
    ("128M", check_watch_goes_on),
    ("128M", check_full_disk),
    ("64M", check_small_limit, 40, 0.002),
    ("80M", check_small_limit, 100, 0.01),
]

for memory, check, *arguments in CASES:
    with Server(memory) as server:
        check(server, server.client, *arguments)
    shutil.rmtree("data")
