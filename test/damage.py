#!/usr/bin/env python3
"""Flips one bit among 1,500,000 saved records, and checks that the built server goes on saving."""
import pathlib

from peers import Server, record

BUILD, UNITS, NEW_UNIT = b"\xaa", 1500, 5000
THOUSAND = record(1, b"\1") * 1000


def fill():
    """Returns the files of saved records, largest first, with the server stopped."""
    with Server() as server:
        client = server.client
        dictionary = {"build": BUILD.hex(), "messages": [{"number": 1, "text": "v {v:u8}"}]}
        assert client.upload(dictionary) == "OK stored aa"
        server.transmit_all([(unit, 1, 0, BUILD, THOUSAND) for unit in range(UNITS)], wait_every=20)
        server.wait_until_saved()
        server.process.terminate()
        assert server.process.wait(30) == 0
    return sorted(pathlib.Path("data/store").glob("*.table"), key=lambda it: -it.stat().st_size)


def check_flipped_bit(server, nonce):
    client = server.client
    replies = [client.ask(f"READ boot={unit + 1} WHERE v = 0") for unit in range(UNITS)]
    spoiled = [unit for unit in range(UNITS) if replies[unit] == ["ERR down"]]
    assert 1 <= len(spoiled) <= 2, spoiled

    headers = [(NEW_UNIT, nonce, first) for first in range(0, 200_000, 1000)]
    headers[100:100] = [(unit, 1, 0) for unit in spoiled]
    server.transmit_all([(*header, BUILD, THOUSAND) for header in headers], wait_every=15)
    assert 1000 <= server.wait_until_settled() <= 1000 * len(spoiled)
    assert client.ask("BOOTS")[-2].endswith(" build=aa records=200000 lost=0")


if __name__ == "__main__":
    largest = fill()[0]
    contents = bytearray(largest.read_bytes())
    contents[len(contents) // 2] ^= 1
    largest.write_bytes(contents)
    for nonce in range(2):
        with Server() as server:
            check_flipped_bit(server, nonce)
