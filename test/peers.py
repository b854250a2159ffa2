"""Starts the built server, and plays its units, build machines and engineers."""
import json
import os
import socket
import struct
import subprocess
import time

ADDRESS = ("127.0.0.1", int(os.environ["PORT"]))


class Server:
    """Runs in the current folder, and is killed at the end of its `with`."""

    def __enter__(self):
        address = "%s:%d" % ADDRESS
        command = [os.environ["PROGRAM"], "--collect", address, "--listen", address]
        self.process = subprocess.Popen(command, stdout=subprocess.PIPE)
        assert self.process.stdout.readline().startswith(b"listening on")
        self.udp = socket.socket(type=socket.SOCK_DGRAM)
        return self

    def __exit__(self, *_):
        self.process.kill()
        self.process.wait()

    def transmit(self, unit, nonce, sequence, build, records):
        header = b"L1" + struct.pack("<IQIB", unit, nonce, sequence, len(build))
        self.udp.sendto(header + build + records, ADDRESS)


def record(message, arguments=b""):
    return struct.pack("<HB", message, len(arguments)) + arguments


class Client:
    def __init__(self):
        self.tcp = socket.create_connection(ADDRESS, timeout=60)
        self.replies = self.tcp.makefile("rb")

    def ask(self, request, body=b""):
        self.tcp.sendall(request.encode() + b"\n" + body)
        lines = []
        while not lines or not lines[-1].startswith(("OK", "ERR")):
            line = self.replies.readline()
            assert line, "the server closed the connection"
            lines.append(line.decode().rstrip("\n"))
        return lines

    def watch(self, words):
        """Returns the lines that come before `watching`."""
        self.tcp.sendall(f"WATCH {words}\n".encode())
        lines = []
        while (line := self.replies.readline()) != b"watching\n":
            assert line and not line.startswith(b"ERR"), line
            lines.append(line.decode().rstrip("\n"))
        return lines

    def upload(self, dictionary, pad_to=0):
        source = json.dumps(dictionary).encode().ljust(pad_to)
        return self.ask(f"UPLOAD {len(source)}", source)[0]

    def wait_until_saved(self, datagrams):
        wanted = f"OK datagrams={datagrams} unreadable=0 unsaved=0 dropped=0"
        deadline = time.monotonic() + 30
        while (status := self.ask("STATUS")[0]) != wanted:
            assert time.monotonic() < deadline, status
            time.sleep(0.005)
