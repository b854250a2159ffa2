#!/usr/bin/env python3
"""Checks that the built server goes on collecting while engineers search."""
import struct
import threading
from concurrent.futures import ThreadPoolExecutor

from peers import Client, Server, record

BUILD = b"\xaa"
STORED, BURSTS = 20, 60
BURST_SIZE = 200  # Two bursts fit in the smallest buffer that Linux gives the socket by default.


def search_until(stop):
    engineer = Client()
    while not stop.is_set():
        assert engineer.ask("READ unit=1 WHERE cells > 5") == ["OK 0 undecoded=0"]


with Server() as server, ThreadPoolExecutor(2) as pool:
    client = Client()
    messages = [{"number": 1, "text": "Cells at {cells:f32[48]} V"}]
    assert client.upload({"build": BUILD.hex(), "messages": messages}) == "OK stored aa"
    for n in range(STORED):
        server.transmit(1, 1, 250 * n, BUILD, record(1, struct.pack("<f", 3.7) * 48) * 250)
        client.wait_until_saved(n + 1)

    stop = threading.Event()
    searches = [pool.submit(search_until, stop) for _ in range(2)]
    try:
        for sequence in range(BURSTS * BURST_SIZE):
            server.transmit(2, 1, sequence, BUILD, record(2))
            if (sequence + 1) % BURST_SIZE == 0:
                client.ask("STATUS")  # The server sets the pace, so a slow machine loses no more.
    finally:
        stop.set()

    for search in searches:
        search.result()
    client.wait_until_saved(STORED + BURSTS * BURST_SIZE)
