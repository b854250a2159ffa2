#!/usr/bin/env python3
"""Sends one request and prints the reply: ask.py 'READ unit=7', or ask.py UPLOAD FILE."""
import pathlib
import socket
import sys

if sys.argv[1:2] == ["UPLOAD"]:
    body = pathlib.Path(sys.argv[2]).read_bytes()
    request = b"UPLOAD %d\n" % len(body) + body
else:
    request = " ".join(sys.argv[1:]).encode() + b"\n"

server = socket.create_connection(("127.0.0.1", 5141))
server.sendall(request)
for line in server.makefile(encoding="utf-8"):
    print(line, end="")
    if line.startswith(("OK", "ERR")):
        sys.exit(0 if line.startswith("OK") else 1)
sys.exit("the server closed the connection before the end of its reply")
