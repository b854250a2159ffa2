#!/usr/bin/env python3
"""Draws more of test/full_inbox.py's days, and then fills the room with 30,000,000 records stored.

By then the store's own indexes and caches take all the memory that they're allowed.
Run it in an empty folder, with the built server in PROGRAM and a port in PORT.
"""
import pathlib
import random
import sys

sys.path.insert(0, str(pathlib.Path(__file__).resolve().parent.parent / "test"))
from helpers.inbox import draw_day, fill_and_save
from helpers.peers import Server, record


def fill_caches(client):
    assert client.ask("READ unit=2 from=15000 WHERE x = 1") == ["OK 0 undecoded=7500000"]


random.seed(2)
for megabytes in [32, 48, 64, 96, 127, 128, 256, 512]:
    for trouble in [None, "full disk", "shutdown"]:
        draw_day(megabytes, random.choice([0, 255, random.randrange(256)]), trouble)

with Server() as server:
    records = record(2) * 20_000
    server.transmit_all([(2, nonce, 0, b"", records) for nonce in range(1500)], wait_every=1)
    server.wait_until_saved()

for megabytes in [128, 127, 64, 32]:
    for argument_size, records in [(255, 253), (255, 128), (255, 8), (0, 21_829)]:
        fill_and_save(megabytes, argument_size, records, builds=0, trouble="full disk", begin=fill_caches)
