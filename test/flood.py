#!/usr/bin/env python3
"""Sends bursts under a memory limit, and checks that every record that waits comes to be saved."""
import shutil
import time

from peers import LARGE_RECORD, LARGE_TEXT, Client, Server, large_dictionary, record

RECORDS, WATCHED_UNIT = 21_000, 1000


def expect_shown(watch):
    line = watch.replies.readline().decode()
    assert line.endswith(f"ok: {LARGE_TEXT}\n"), line


def watch_builds(server, client, builds):
    """Returns a watch that has shown three records of each build, and has all their dictionaries."""
    for build in range(builds):
        assert client.upload(large_dictionary(build, 10_000)).startswith("OK stored")
    watch = Client()
    watch.watch(f"unit={WATCHED_UNIT}")
    for sequence in range(3):
        for build in range(builds):
            server.transmit(WATCHED_UNIT, build, sequence, bytes([build]), LARGE_RECORD)
    for _ in range(3 * builds):
        expect_shown(watch)
    return watch


def send_burst(server, units=40, pause=0.002):
    for unit in range(units):
        server.wait_for_socket_room()
        server.transmit(unit, 1, 0, b"", record(2) * RECORDS)
        time.sleep(pause)


def check_under_watch(server, client):
    watch = watch_builds(server, client, 28)
    send_burst(server)
    server.wait_until_saved()
    assert sum(line.endswith(f" records={RECORDS} lost=0") for line in client.ask("BOOTS")) == 40
    assert watch.ask("") == ["OK 84"]


def check_watch_goes_on(server, client):
    watch = watch_builds(server, client, 12)
    send_burst(server)
    server.wait_until_saved()
    server.transmit(WATCHED_UNIT, 0, 3, b"\0", LARGE_RECORD)
    expect_shown(watch)
    assert watch.ask("") == ["OK 37"]


def check_full_disk(server, client):
    watch = watch_builds(server, client, 12)
    server.set_disk_full(True)
    send_burst(server)
    time.sleep(10)
    assert client.ask("STATUS") == ["OK datagrams=76 unreadable=0 unsaved=840000 dropped=0"]
    server.set_disk_full(False)
    server.wait_until_saved()
    assert watch.ask("") == ["OK 36"]


def check_small_limit(server, client, units, pause):
    send_burst(server, units, pause)
    dropped = server.wait_until_counted()
    assert server.wait_until_settled() == dropped
    assert client.count_records() + dropped == units * RECORDS
    server.transmit(units, 1, 0, b"", record(2) * RECORDS)
    assert server.wait_until_settled() == dropped
    assert client.count_records() + dropped == (units + 1) * RECORDS


CASES = [
    ("256M", check_under_watch),
    ("128M", check_watch_goes_on),
    ("128M", check_full_disk),
    ("64M", check_small_limit, 40, 0.002),
    ("80M", check_small_limit, 100, 0.01),
]

if __name__ == "__main__":
    for memory, check, *arguments in CASES:
        with Server(memory) as server:
            check(server, Client(), *arguments)
        shutil.rmtree("data")
