#!/usr/bin/env python3
"""Checks that a client which closes its sending side is still answered. No scene can do that."""
import socket

from helpers.peers import Server

with Server() as server:
    client = server.client
    client.tcp.sendall(b"WANTED\nSTATUS\n")
    client.tcp.shutdown(socket.SHUT_WR)
    assert client.replies.read() == b"OK 0\nOK datagrams=0 unreadable=0 unsaved=0 dropped=0\n"
