"""Fills the inbox, where records wait, and checks that each is then saved or was counted as dropped."""
import random
import shutil

from .large_builds import watch_builds
from .peers import Server, record

ROOM, MAX_PAYLOAD = 64 << 20, 65507 - 19


def fill_and_save(megabytes, argument_size, records, builds, trouble, begin=None):
    """Sends as many datagrams of this shape as fit in 64 MiB."""
    print(locals(), flush=True)
    payload = record(2, random.randbytes(argument_size)) * records
    count = ROOM // (256 + 64 * records + len(payload))
    with Server(f"{megabytes}M") as server:
        client = server.client
        watch = watch_builds(server, builds)
        if begin:
            begin(client)
        earlier = client.count_records()

        server.set_disk_full(trouble == "full disk")
        for _ in range(count):
            server.wait_for_socket_room()
            server.transmit(1, random.getrandbits(64), random.choice([0, 2**32 - 1]), b"", payload)
        dropped = server.wait_until_counted()
        assert dropped == 0 if megabytes >= 128 else dropped < count * records
        server.set_disk_full(False)

        if trouble != "shutdown":
            assert server.wait_until_settled() == dropped
            # Reading the index of so many short records can take more than is left. See README.md's Limits.
            if megabytes >= 64 or argument_size >= 32:
                assert watch.ask("") == [f"OK {3 * builds}"]
        server.process.terminate()
        assert server.process.wait(120) == 0

    with Server() as server:
        assert server.client.count_records() == earlier + count * records - dropped


def draw_day(megabytes, argument_size, trouble):
    most = MAX_PAYLOAD // (3 + argument_size)
    records = random.choice([most, random.randint(most // 32, most)])
    builds = megabytes // 10 if megabytes >= 64 else 0  # About as many as fit.
    fill_and_save(megabytes, argument_size, records, builds, trouble)
    shutil.rmtree("data")
