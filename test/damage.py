#!/usr/bin/env python3
"""Flips one bit among 1,500,000 saved records, and checks that the built server goes on saving."""
from helpers.peers import Server
from helpers.stores import BUILD, MANY_UNITS, THOUSAND_VALUES, save_many_units

NEW_UNIT = 5000


def check_flipped_bit(server, nonce):
    client = server.client
    replies = [client.ask(f"READ boot={unit + 1} WHERE v = 0") for unit in range(MANY_UNITS)]
    spoiled = [unit for unit in range(MANY_UNITS) if replies[unit] == ["ERR down"]]
    assert 1 <= len(spoiled) <= 2, spoiled

    headers = [(NEW_UNIT, nonce, first) for first in range(0, 200_000, 1000)]
    headers[100:100] = [(unit, 1, 0) for unit in spoiled]
    server.transmit_all([(*header, BUILD, THOUSAND_VALUES) for header in headers], wait_every=15)
    assert 1000 <= server.wait_until_settled() <= 1000 * len(spoiled)
    assert client.ask("BOOTS")[-2].endswith(" build=aa records=200000 lost=0")


largest = save_many_units()[0]
contents = bytearray(largest.read_bytes())
contents[len(contents) // 2] ^= 1
largest.write_bytes(contents)
for nonce in range(2):
    with Server() as server:
        check_flipped_bit(server, nonce)
