#!/usr/bin/env python3
"""Opens old_folder, which the server wrote before it had a chronicle."""
import pathlib
import shutil

from helpers.peers import Client, Server, record

OLD_LINES = [
    "2027-01-07T14:32:16.412Z unit=7 boot=1 seq=2 message=1 ok: 30 km/h",
    "2027-01-07T14:32:16.438Z unit=8 boot=2 seq=0 message=1 unannounced: <05>",
    "2027-01-07T14:32:16.438Z unit=8 boot=2 seq=1 message=? torn: <01>",
    "2027-01-07T14:32:16.465Z unit=7 boot=1 seq=0 message=1 ok: 10 km/h",
    "2027-01-07T14:32:16.465Z unit=7 boot=1 seq=1 message=1 ok: 20 km/h",
]

shutil.copytree(pathlib.Path(__file__).resolve().parent / "old_folder", "data")

with Server() as server:
    client, watcher = server.client, Client()
    assert client.ask("TIMELINE") == OLD_LINES + ["OK 5"]
    assert client.ask("READ until=2027-01-07T14:32:16.465Z") == OLD_LINES[:3] + ["OK 3"]
    assert watcher.watch("unit=8 since=2027-01-07T14:32:16Z") == OLD_LINES[1:3]

    server.transmit(8, 1, 2, b"\xaa", b"")
    server.transmit(7, 1, 3, b"", record(1, b"\x28"))
    server.wait_until_saved()
    assert watcher.ask("") == [OLD_LINES[1].replace("unannounced: <05>", "ok: 5 km/h"), "OK 3"]

with Server() as server:
    client = server.client
    lines = client.ask("READ")
    assert client.ask("TIMELINE") == sorted(lines[:-1], key=lambda line: line.split()[0]) + ["OK 6"]
