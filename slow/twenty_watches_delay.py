#!/usr/bin/env python3
"""Checks that twenty watches keep up with 10,000 records a second for a minute.

It has 2,000,000 records stored, and gives each new one its own datagram, which is the most work.
Run it in an empty folder on a quiet machine, with the built server in PROGRAM and a port in PORT.
"""
import pathlib
import sys

sys.path.insert(0, str(pathlib.Path(__file__).resolve().parent.parent / "test"))
from helpers.pacing import expect_watches_to_keep_up
from helpers.peers import Client, Server
from helpers.stores import BUILD, BUSY_UNITS, SPEED_RECORD, save_two_million

WATCHES, RATE, TOTAL = 20, 10_000, 600_000


def datagram_for(n):
    return n % BUSY_UNITS, 2, n // BUSY_UNITS, BUILD, SPEED_RECORD


with Server() as server:
    save_two_million(server)
    watches = [Client() for _ in range(WATCHES)]
    for watch in watches:
        watch.watch("WHERE speed > 0")

    expect_watches_to_keep_up(server, watches, RATE, TOTAL, datagram_for)
    server.wait_until_saved()
    for watch in watches:
        assert watch.ask("") == [f"OK {TOTAL} undecoded=0"]
