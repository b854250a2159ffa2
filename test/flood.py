#!/usr/bin/env python3
"""Checks that saving goes on when the records that wait have taken most of the memory limit."""
import time

from peers import Client, Server, record

DATAGRAMS, RECORDS = 100, 21_000

with Server(memory="80M") as server:
    for n in range(DATAGRAMS):
        server.transmit(n, 1, 0, b"", record(1) * RECORDS)
        time.sleep(0.01)

    client = Client()
    taken_in = int(client.ask("STATUS")[0].split()[1].removeprefix("datagrams="))
    dropped = client.wait_until_settled(taken_in)
    assert client.count_records() + dropped == taken_in * RECORDS
