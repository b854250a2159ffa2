#!/usr/bin/env python3
"""Checks that a client gets all of a watch or a reply, though it reads slowly or pauses.

Run it in an empty folder, with the built server in PROGRAM and a port in PORT.
"""
import pathlib
import socket
import sys
import time
from concurrent.futures import ThreadPoolExecutor

sys.path.insert(0, str(pathlib.Path(__file__).resolve().parent.parent / "test"))
from helpers.peers import Client, Server
from helpers.stores import BUILD, THOUSAND_VALUES, upload_message

RECORDS = 300_000


def read_slowly(request, last_line):
    client = Client()
    client.tcp.sendall(request)
    for sequence in range(RECORDS):
        assert client.replies.readline().endswith(b" seq=%d message=1 ok: v 1\n" % sequence)
        if sequence < 2000:
            time.sleep(0.1)
    assert client.replies.readline() == last_line


def pause_near_the_end():
    """It has closed its sending side, as netcat does, and the server has no more to send."""
    client = Client()
    client.tcp.sendall(b"READ limit=3000\n")
    client.tcp.shutdown(socket.SHUT_WR)
    time.sleep(420)
    assert client.replies.read().endswith(b"\nOK 3000\n")


with Server() as server, ThreadPoolExecutor(3) as pool:
    upload_message(server.client, "v {v:u8}")
    datagrams = [(1, 1, sequence, BUILD, THOUSAND_VALUES) for sequence in range(0, RECORDS, 1000)]
    server.transmit_all(datagrams, wait_every=1)
    server.wait_until_saved()

    paused = pool.submit(pause_near_the_end)
    list(pool.map(read_slowly, [b"WATCH since=1d\n", b"READ\n"], [b"watching\n", b"OK 300000\n"]))
    paused.result()
