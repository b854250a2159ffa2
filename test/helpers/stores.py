"""Fills a store with a great many records of one small build."""
import pathlib
import time

from .peers import Server, record

BUILD = b"\xaa"

MANY_UNITS = 1500
THOUSAND_VALUES = record(1, b"\1") * 1000

BUSY_UNITS = 20
SPEED_RECORD = record(1, b"\1\0")


def upload_message(client, text):
    dictionary = {"build": BUILD.hex(), "messages": [{"number": 1, "text": text}]}
    assert client.upload(dictionary) == "OK stored aa"


def save_many_units():
    """Each logs 1,000 values. Returns the files of saved records, largest first, with the server stopped."""
    with Server() as server:
        upload_message(server.client, "v {v:u8}")
        datagrams = [(unit, 1, 0, BUILD, THOUSAND_VALUES) for unit in range(MANY_UNITS)]
        server.transmit_all(datagrams, wait_every=20)
        server.wait_until_saved()
        server.process.terminate()
        assert server.process.wait(30) == 0
    return sorted(pathlib.Path("data/store").glob("*.table"), key=lambda it: -it.stat().st_size)


def save_two_million(server):
    """Unit 0's first records come last, so that a span at the end has both ends of its boot."""
    upload_message(server.client, "{speed:u16} km/h")
    first, *others = [
        (unit, 1, sequence, BUILD, SPEED_RECORD * 50)
        for sequence in range(0, 2_000_000 // BUSY_UNITS, 50)
        for unit in range(BUSY_UNITS)
    ]
    datagrams = others + [first]
    for part in [datagrams[:-20], datagrams[-20:]]:
        server.transmit_all(part, wait_every=100)
        server.wait_until_saved()
        time.sleep(0.01)  # so that the last 1,000 records have listed times of their own
