"""Builds whose dictionaries have thousands of messages."""
from .peers import Client, record

LARGE_RECORD = record(1, bytes.fromhex("01000101000000"))
LARGE_TEXT = "module 1: speed 1 state 1 took 1 ms"
WATCHED_UNIT = 1000


def large_dictionary(build, size):
    texts = [f"module {n}: speed {{speed:u16}} state {{s{n % 50}:u8}} took {{ms:u32}} ms" for n in range(size)]
    return {"build": f"{build:02x}", "messages": [{"number": n, "text": t} for n, t in enumerate(texts)]}


def upload_large_builds(client, builds, size):
    for build in range(builds):
        assert client.upload(large_dictionary(build, size)).startswith("OK stored")


def expect_shown(watch):
    line = watch.replies.readline().decode()
    assert line.endswith(f"ok: {LARGE_TEXT}\n"), line


def watch_builds(server, builds):
    """Returns a watch that has shown three records of each build, and has all their dictionaries."""
    upload_large_builds(server.client, builds, 10_000)
    watch = Client()
    watch.watch(f"unit={WATCHED_UNIT}")
    for sequence in range(3):
        for build in range(builds):
            server.transmit(WATCHED_UNIT, build, sequence, bytes([build]), LARGE_RECORD)
    for _ in range(3 * builds):
        expect_shown(watch)
    return watch
