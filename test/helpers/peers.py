"""Starts the built server, and plays its units, build machines and engineers."""
import json
import os
import pathlib
import re
import resource
import socket
import struct
import subprocess
import time

ADDRESS = ("127.0.0.1", int(os.environ["PORT"]))

# The server's socket holds at least twice this.
SAFE_BACKLOG = min(int(pathlib.Path("/proc/sys/net/core/rmem_max").read_text()), 1 << 20)


class Server:
    """Runs in the current folder, and is killed at the end of its `with`."""

    def __init__(self, memory=None):
        self.environment = os.environ | ({"STET_MEMORY": memory} if memory else {})

    def __enter__(self):
        address = "%s:%d" % ADDRESS
        command = [os.environ["PROGRAM"], "--collect", address, "--listen", address]
        self.process = subprocess.Popen(command, stdout=subprocess.PIPE, env=self.environment)
        assert self.process.stdout.readline().startswith(b"listening on")
        self.udp = socket.socket(type=socket.SOCK_DGRAM)
        self.datagrams_sent = 0
        self.client = Client()
        return self

    def __exit__(self, *_):
        self.process.kill()
        self.process.wait()

    def transmit(self, unit, nonce, sequence, build, records):
        header = b"L1" + struct.pack("<IQIB", unit, nonce, sequence, len(build))
        self.udp.sendto(header + build + records, ADDRESS)
        self.datagrams_sent += 1

    def transmit_all(self, datagrams, wait_every):
        """Each is a tuple of `transmit`'s arguments. The waits keep the socket from overflowing."""
        for count, datagram in enumerate(datagrams, start=1):
            self.transmit(*datagram)
            if count % wait_every == 0:
                self.wait_until_settled()

    def wait_until_counted(self, unsaved=r"\d+"):
        """Waits until STATUS has every datagram. Returns how many records have been dropped."""
        wanted = rf"OK datagrams={self.datagrams_sent} unreadable=0 unsaved={unsaved} dropped=(\d+)"
        deadline = time.monotonic() + 30
        while not (match := re.fullmatch(wanted, status := self.client.ask("STATUS")[0])):
            assert time.monotonic() < deadline, status
            time.sleep(0.005)
        return int(match[1])

    def wait_until_settled(self):
        """Waits until nothing is unsaved. Returns how many records have been dropped."""
        return self.wait_until_counted(unsaved=0)

    def wait_until_saved(self):
        assert self.wait_until_settled() == 0

    def backlog(self):
        """Returns the bytes that it has yet to take from its UDP socket."""
        rows = [line.split() for line in pathlib.Path("/proc/net/udp").read_text().splitlines()]
        return sum(int(row[4].split(":")[1], 16) for row in rows if row[1].endswith(f":{ADDRESS[1]:04X}"))

    def wait_for_socket_room(self):
        while self.backlog() > SAFE_BACKLOG:
            time.sleep(0.001)

    def set_disk_full(self, is_full):
        size = 0 if is_full else resource.RLIM_INFINITY
        resource.prlimit(self.process.pid, resource.RLIMIT_FSIZE, (size, resource.RLIM_INFINITY))


def record(message, arguments=b""):
    return struct.pack("<HB", message, len(arguments)) + arguments


class Client:
    def __init__(self):
        self.tcp = socket.create_connection(ADDRESS, timeout=60)
        self.replies = self.tcp.makefile("rb")

    def ask(self, request, body=b""):
        self.tcp.sendall(request.encode() + b"\n" + body)
        lines = []
        while not lines or not lines[-1].startswith(("OK", "ERR")):
            line = self.replies.readline()
            assert line, "the server closed the connection"
            lines.append(line.decode().rstrip("\n"))
        return lines

    def watch(self, words):
        """Returns the lines that come before `watching`."""
        self.tcp.sendall(f"WATCH {words}\n".encode())
        lines = []
        while (line := self.replies.readline()) != b"watching\n":
            assert line and not line.startswith(b"ERR"), line
            lines.append(line.decode().rstrip("\n"))
        return lines

    def upload(self, dictionary, pad_to=0):
        source = json.dumps(dictionary).encode().ljust(pad_to)
        return self.ask(f"UPLOAD {len(source)}", source)[0]

    def count_records(self):
        return sum(int(line.split("records=")[1].split()[0]) for line in self.ask("BOOTS")[:-1])
