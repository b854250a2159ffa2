#!/usr/bin/env python3
"""Checks what only real processes and sockets show of the demo's client, and of a shutdown."""
import pathlib
import signal
import socket
import subprocess
import sys
import time

from helpers.peers import ADDRESS, Client, Server, record

ASK = pathlib.Path(__file__).resolve().parent.parent / "demo" / "ask.py"


def demo_client(*words):
    source = ASK.read_text().replace("5141", str(ADDRESS[1]))
    command = [sys.executable, "-c", source, *words]
    return subprocess.Popen(command, stdout=subprocess.PIPE, text=True)


def check_demo_client(server):
    with demo_client("WATCH unit=7") as ask:
        assert ask.stdout.readline() == "watching\n"
        server.transmit(7, 1, 0, b"", record(1))
        assert ask.stdout.readline().endswith(" unit=7 boot=1 seq=0 message=1 unannounced: <>\n")
        ask.send_signal(signal.SIGINT)
        assert ask.stdout.read() == "OK 1\n" and ask.wait(30) == 0


def check_demo_client_with_text(server):
    """Neither an empty message nor one that begins with ERR may end the reply."""
    client = server.client
    messages = [{"number": n, "text": text} for n, text in enumerate(["", "ERROR: hot", "Cool"])]
    client.upload({"build": "bb", "messages": messages})
    server.transmit(8, 1, 0, b"\xbb", record(0) + record(1) + record(2))
    server.wait_until_saved()
    with demo_client("READ", "unit=8", "show=text") as ask:
        assert ask.stdout.read() == "\nmessage=1 ok: ERROR: hot\nCool\nOK 3\n" and ask.wait(30) == 0


def check_shutdown(server):
    """Unit 2's lines fit in the system's buffers, and unit 3's make the server wait to send."""
    client = server.client
    client.upload({"build": "aa", "messages": [{"number": 1, "text": "." * 4000}]})
    watches = [Client() for _ in range(3)]
    for unit, watch in enumerate(watches, start=1):
        watch.watch(f"unit={unit}")
    server.transmit(2, 1, 0, b"\xaa", record(1) * 100)
    server.transmit(3, 1, 0, b"\xaa", record(1) * 10_000)
    server.wait_until_saved()
    half_closed = Client()
    half_closed.tcp.sendall(b"READ unit=2 limit=45\n")  # The end of this stays in the socket.
    half_closed.tcp.shutdown(socket.SHUT_WR)
    half_closed.replies.readline()
    time.sleep(1)

    start = time.monotonic()
    server.process.terminate()
    assert server.process.wait(30) == 0
    assert (taken := time.monotonic() - start) < 1.5, f"{taken:.2f} s"  # A wait is 2 s or more.
    assert watches[0].replies.read() == b""
    assert half_closed.replies.read().endswith(b"\nOK 45\n")


with Server() as server:
    check_demo_client(server)
    check_demo_client_with_text(server)
    check_shutdown(server)
