#!/usr/bin/env python3
"""Sends one request and prints the reply: ask.py 'READ unit=7', or ask.py UPLOAD FILE.

A watch goes on until Ctrl-C. A second Ctrl-C leaves without waiting for its last lines.
"""
import pathlib
import signal
import socket
import sys

if sys.argv[1:2] == ["UPLOAD"]:
    body = pathlib.Path(sys.argv[2]).read_bytes()
    request = b"UPLOAD %d\n" % len(body) + body
else:
    request = " ".join(sys.argv[1:]).encode() + b"\n"

server = socket.create_connection(("127.0.0.1", 5141))
server.sendall(request)


def end_watch(*_):
    signal.signal(signal.SIGINT, signal.SIG_DFL)
    server.sendall(b"\n")


is_watch = request.split()[:1] == [b"WATCH"]
if is_watch:
    signal.signal(signal.SIGINT, end_watch)

for line in server.makefile(encoding="utf-8"):
    print(line, end="", flush=is_watch)
    if line.startswith(("OK", "ERR")):
        sys.exit(0 if line.startswith("OK") else 1)
sys.exit("the server closed the connection before the end of its reply")
