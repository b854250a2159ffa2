#!/usr/bin/env python3
"""Checks that a listing isn't slow when the benches run several builds side by side."""
import time

from helpers.peers import Server, record

BUILDS, BOOTS = 6, 1200


def timed(client, request):
    start = time.monotonic()
    lines = client.ask(request)[:-1]
    return lines, time.monotonic() - start


with Server() as server:
    client = server.client
    for build in range(BUILDS):
        texts = [f"Build {build} has {{a:u8}} and {{b:u8}} in module {n}" for n in range(10_000)]
        messages = [{"number": n, "text": text} for n, text in enumerate(texts)]
        assert client.upload({"build": f"{build:02x}", "messages": messages}).startswith("OK")

    datagrams = [(1, nonce, 0, bytes([nonce % BUILDS]), record(1, b"\1\2")) for nonce in range(BOOTS)]
    server.transmit_all(datagrams, wait_every=50)
    server.wait_until_saved()

    apart = sum(timed(client, f"READ build={build:02x}")[1] for build in range(BUILDS))
    expected = [f"Build {n % BUILDS} has 1 and 2 in module 1" for n in range(BOOTS)]
    for request in ["READ", "TIMELINE", f"TIMELINE last={BOOTS}", "WATCH since=1h\n"]:
        lines, together = timed(client, request)
        assert [line.split("ok: ")[1] for line in lines if line != "watching"] == expected
        assert together < 10 * apart + 1, f"{together:.2f} s, but {apart:.2f} s one build at a time"
