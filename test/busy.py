#!/usr/bin/env python3
"""Checks that the built server loses no datagram, whichever long request it's busy with."""
import itertools
import struct
import threading
from concurrent.futures import ThreadPoolExecutor

from helpers.peers import Client, Server, record

BUILD = b"\xaa"
BURSTS = 40
BURST_SIZE = 200  # Two bursts fit in the smallest buffer that Linux gives the socket by default.

MESSAGES = [{"number": n, "text": f"Cells of pack {n} at {{cells:f32[48]}} V"} for n in range(2000)]
new_builds = itertools.count()


def upload(client):
    reply = client.upload({"build": f"{next(new_builds):08x}", "messages": MESSAGES})
    assert reply.startswith("OK")


def asking(request, expected="OK"):
    def job(client):
        assert client.ask(request)[-1].startswith(expected)

    return job


JOBS = {
    "a search": asking("READ unit=1 WHERE cells > 5"),
    "a refusal": asking(f"READ unit=1 WHERE {'cells > 5 AND ' * 280}x > 5", "ERR condition 281"),
    "a listing": asking("READ unit=1"),
    "UNDECODED": asking("UNDECODED unit=1"),
    "a timeline": asking("TIMELINE unit=1"),
    "a timeline's end": asking("TIMELINE unit=1 last=1 WHERE cells > 5"),
    "a span": asking("READ unit=1 since=1h"),
    "a watch": asking("WATCH unit=1 since=1h\n"),
    "BOOTS": asking("BOOTS"),
    "WANTED": asking("WANTED"),
    "an upload": upload,
}


def repeat_until(stop, job):
    client = Client()
    while not stop.is_set():
        job(client)


def send_bursts(server, client, unit):
    for sequence in range(BURSTS * BURST_SIZE):
        server.transmit(unit, sequence // 10, sequence % 10, BUILD, record(0))
        if (sequence + 1) % BURST_SIZE == 0:
            client.ask("STATUS")  # The server sets the pace, so a slow machine loses no more.


with Server() as server, ThreadPoolExecutor(2) as pool:
    client = server.client
    assert client.upload({"build": BUILD.hex(), "messages": MESSAGES}) == "OK stored aa"
    records = record(1, struct.pack("<f", 3.7) * 48) * 250
    server.transmit_all([(1, 1, first, BUILD, records) for first in range(0, 5000, 250)], wait_every=1)
    server.wait_until_saved()

    for unit, (name, job) in enumerate(JOBS.items(), start=2):
        print("during", name, flush=True)
        stop = threading.Event()
        workers = [pool.submit(repeat_until, stop, job) for _ in range(2)]
        try:
            send_bursts(server, client, unit)
        finally:
            stop.set()

        for worker in workers:
            worker.result()
        server.wait_until_saved()
