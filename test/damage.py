#!/usr/bin/env python3
"""Flips one bit among 1,500,000 saved records, and checks that the built server goes on saving."""
import pathlib

from peers import Client, Server, record

BUILD, UNITS, NEW_UNIT = b"\xaa", 1500, 5000
THOUSAND = record(1, b"\1") * 1000


def fill():
    """Returns the files of saved records, largest first, with the server stopped."""
    with Server() as server:
        client = Client()
        dictionary = {"build": BUILD.hex(), "messages": [{"number": 1, "text": "v {v:u8}"}]}
        assert client.upload(dictionary) == "OK stored aa"
        for unit in range(UNITS):
            server.transmit(unit, 1, 0, BUILD, THOUSAND)
            if unit % 20 == 19:
                client.wait_until_saved(unit + 1)  # so that the socket's buffer can't overflow
        server.process.terminate()
        assert server.process.wait(30) == 0
    return sorted(pathlib.Path("data/store").glob("*.table"), key=lambda it: -it.stat().st_size)


def check_flipped_bit(server, nonce):
    client = Client()
    replies = [client.ask(f"READ boot={unit + 1} WHERE v = 0") for unit in range(UNITS)]
    spoiled = [unit for unit in range(UNITS) if replies[unit] == ["ERR down"]]
    assert 1 <= len(spoiled) <= 2, spoiled

    datagrams = [(NEW_UNIT, nonce, first) for first in range(0, 200_000, 1000)]
    datagrams[100:100] = [(unit, 1, 0) for unit in spoiled]
    for count, header in enumerate(datagrams, start=1):
        server.transmit(*header, BUILD, THOUSAND)
        if count % 15 == 0:
            client.wait_until_settled(count)
    assert 1000 <= client.wait_until_settled(len(datagrams)) <= 1000 * len(spoiled)
    assert client.ask("BOOTS")[-2].endswith(" build=aa records=200000 lost=0")


if __name__ == "__main__":
    largest = fill()[0]
    contents = bytearray(largest.read_bytes())
    contents[len(contents) // 2] ^= 1
    largest.write_bytes(contents)
    for nonce in range(2):
        with Server() as server:
            check_flipped_bit(server, nonce)
