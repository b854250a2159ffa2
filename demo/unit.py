#!/usr/bin/env python3
"""Plays one boot of a dashboard unit, whose build is the one in dictionary.json."""
import os
import socket
import struct

UNIT, NONCE, BUILD = 7, os.urandom(8), bytes.fromhex("a1b2c3d4")

records = [
    (1, b"WVWZZZ1KZ6W000001"),
    (2, struct.pack("<HbB", 4, -1, 0b011)),
    (2, struct.pack("<HbB", 112, 1, 0b100)),
    (3, struct.pack("<B3Hf", 3, 3710, 3698, 4205, 21.5)),
    (2, struct.pack("<H", 88)),  # This one is two bytes short.
]

datagram = b"L1" + struct.pack("<I8sIB", UNIT, NONCE, 0, len(BUILD)) + BUILD
for message, arguments in records:
    datagram += struct.pack("<HB", message, len(arguments)) + arguments
socket.socket(type=socket.SOCK_DGRAM).sendto(datagram, ("127.0.0.1", 5140))
