#!/usr/bin/env python3
"""Runs the built server on real sockets, with the largest inputs, many clients and a kill."""
import string
from concurrent.futures import ThreadPoolExecutor

from helpers.peers import Client, Server, record

MAX_UPLOAD = 16 << 20
MAX_PAYLOAD = 65507 - 19 - 32  # UDP's limit, less the header and the longest build id.
BUILD = bytes(range(32))


def text_of(line):
    return line.split(" ", 5)[5]


def with_arguments(build, total):
    def text(count):
        return "".join(f"{{{name}:u8}}" for name in string.ascii_letters[:count])

    texts = [text(50)] * (total // 50) + [text(total % 50)]
    return {"build": build, "messages": [{"number": n, "text": t} for n, t in enumerate(texts)]}


def check_largest_inputs(server, client):
    """It needs an empty store."""
    most = MAX_PAYLOAD // 3
    watcher = Client()
    watcher.watch("")
    server.transmit(1, 1, 0, BUILD, b"".join(record(n) for n in range(most)))
    server.wait_until_saved()
    server.transmit(1, 1, most, BUILD, record(65535, bytes(range(255))))
    server.wait_until_saved()
    assert client.ask("WANTED") == [f"build={BUILD.hex()} boots=1 records={most + 1}", "OK 1"]
    held = client.ask("UNDECODED")
    assert held[-1] == f"OK {most + 1}"
    assert [watcher.replies.readline().decode().rstrip("\n") for _ in held[:-1]] == held[:-1]
    held_text = [line.split(" ", 4)[4] for line in held[:-1]]
    assert client.ask("UNDECODED show=text") == held_text + held[-1:]

    messages = [{"number": n, "text": f"Event {n}".ljust(220, ".")} for n in range(65535)]
    messages.append({"number": 65535, "text": "{all:u8[255]}"})
    largest = {"build": BUILD.hex(), "messages": messages}
    assert client.upload(largest, pad_to=MAX_UPLOAD) == f"OK stored {BUILD.hex()}"
    expected = [f"ok: {m['text']}" for m in messages[:most]] + [f"ok: {list(range(255))}"]
    assert [text_of(line) for line in client.ask("READ")[:-1]] == expected
    assert [text_of(line) for line in watcher.ask("")[:-1]] == expected
    longest_list = "unit=" + ",".join(str(unit) for unit in range(1035))
    for request in ["READ since=1h", f"TIMELINE {longest_list}", f"TIMELINE last={2**63 - 1}"]:
        assert [text_of(line) for line in client.ask(request)[:-1]] == expected
    texts = [line.removeprefix("ok: ") for line in expected]
    for request in ["READ show=text", "TIMELINE show=text"]:
        assert client.ask(request) == texts + [f"OK {most + 1}"]
    assert Client().watch("since=1h show=text") == texts
    assert client.ask("READ WHERE all[254] = 254")[-1] == "OK 1 undecoded=0"
    assert client.ask("READ WHERE all[255] = 0") == ["ERR condition 1 the index doesn't suit all"]


def check_most_arguments_and_conditions(server, client):
    assert client.upload(with_arguments("aa", 250_000)) == "OK stored aa"
    refusal = "ERR dictionary there are over 250000 arguments in all"
    assert client.upload(with_arguments("bb", 250_001)) == refusal

    server.transmit(3, 1, 0, b"\xaa", record(0, bytes(50)))
    server.wait_until_saved()
    request = "READ unit=3 WHERE " + "X > 0 AND " * 407 + "Y > 0"
    assert client.ask(request.ljust(4096)) == ["ERR condition 408 the name Y is unknown"]
    for request in [request.replace("READ", "WATCH"), request.replace("READ unit=3", "TIMELINE")]:
        assert client.ask(request) == ["ERR condition 408 the name Y is unknown"]


def check_many_boots(server, client):
    earlier = len(client.ask("BOOTS")[:-1])
    datagrams = [(2, n, 0, bytes([n % 20]), record(1, bytes([n % 256]))) for n in range(2500)]
    server.transmit_all(datagrams, wait_every=50)
    server.wait_until_saved()
    assert client.ask("BOOTS")[-1] == f"OK {earlier + 2500}"

    def upload_and_read(build):
        own = Client()
        messages = [{"number": 1, "text": f"Build {build} got {{x:u8}}"}]
        assert own.upload({"build": f"{build:02x}", "messages": messages}).startswith("OK stored")
        return [text_of(line) for line in own.ask(f"READ build={build:02x}")[:-1]]

    with ThreadPoolExecutor(20) as pool:
        for build, texts in enumerate(pool.map(upload_and_read, range(20))):
            assert texts == [f"ok: Build {build} got {n % 256}" for n in range(build, 2500, 20)]


with Server() as server:
    client = server.client
    check_largest_inputs(server, client)
    check_many_boots(server, client)
    check_most_arguments_and_conditions(server, client)
    before_kill = client.ask("READ")

with Server() as server:
    assert server.client.ask("READ") == before_kill
    assert server.client.ask("TIMELINE")[:-1] == sorted(before_kill[:-1], key=lambda it: it.split()[0])
    server.process.terminate()
    assert server.process.wait(30) == 0
