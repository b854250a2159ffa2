#!/usr/bin/env python3
"""Checks that large dictionaries cost a few loads each, however many records, boots and watches.

It plays each day twice, with dictionaries of 2 messages and of 10,000, and compares the server's
processor time, which a busy machine changes little.
"""
import os
import pathlib
import shutil
from concurrent.futures import ThreadPoolExecutor

from helpers.large_builds import LARGE_RECORD, LARGE_TEXT, upload_large_builds
from helpers.peers import Client, Server

LARGE, RECORDS = 10_000, 6000

# One copy of each day's dictionaries fits in its memory limit.
DAYS = [
    dict(memory="256M", builds=12, boots=12, watches=1),
    dict(memory="256M", builds=18, boots=600, watches=4, is_upload_late=True),
    dict(memory="512M", builds=6, boots=6, watches=20),
    dict(memory="128M", builds=6, boots=60, watches=20, words="WHERE speed > 0"),
    dict(memory=None, builds=1, boots=RECORDS, watches=2),
    dict(memory=None, builds=2, boots=RECORDS, watches=2, is_upload_late=True),
]


def processor_time(server):
    fields = pathlib.Path(f"/proc/{server.process.pid}/stat").read_text().split()
    return (int(fields[13]) + int(fields[14])) / os.sysconf("SC_CLK_TCK")


def expect_every_record(lines):
    assert sum(line.endswith(f"ok: {LARGE_TEXT}") for line in lines) == RECORDS


def take_turns(boots, builds):
    for n in range(RECORDS):
        sequence, boot = divmod(n, boots)
        yield 1, boot, sequence, bytes([boot % builds]), LARGE_RECORD


def play(size, memory, builds, boots, watches, words="", is_upload_late=False):
    """Returns the processor time of the uploads, and that of everything else."""
    with Server(memory) as server, ThreadPoolExecutor(watches) as pool:
        client, live = server.client, [Client() for _ in range(watches)]

        def upload():
            start = processor_time(server)
            upload_large_builds(client, builds, size)
            return processor_time(server) - start

        uploading = 0 if is_upload_late else upload()
        for watch in live:
            watch.watch(words)
        server.transmit_all(take_turns(boots, builds), wait_every=200)
        server.wait_until_saved()
        uploading += upload() if is_upload_late else 0

        for request in ["READ", "TIMELINE", f"TIMELINE last={RECORDS}"]:
            expect_every_record(client.ask(f"{request} {words}"))
        for lines in pool.map(lambda watch: watch.ask(""), live):
            expect_every_record(lines)
        for lines in pool.map(lambda watch: watch.watch(f"since=1d {words}"), live):
            expect_every_record(lines)
        total = processor_time(server)

    shutil.rmtree("data")
    return uploading, total - uploading


def check_too_many_to_fit():
    """That's slow, but no watch may be cut off."""
    with Server("256M") as server:
        client, watches = server.client, [Client() for _ in range(5)]
        upload_large_builds(client, 6, 60_000)
        for watch in watches:
            watch.watch("show=text")
        for n in range(18):
            server.transmit(1, n, 0, bytes([n % 6]), LARGE_RECORD)
        server.wait_until_saved()
        for watch in watches:
            assert watch.ask("") == [LARGE_TEXT] * 18 + ["OK 18"]


for day in DAYS:
    (_, small), (uploading, large) = play(2, **day), play(LARGE, **day)
    print(f"{small:.2f} s if small, {large:.2f} s if large, and {uploading:.2f} s to upload: {day}")
    assert large < 2 * small + 5 * uploading + 0.5

check_too_many_to_fit()
