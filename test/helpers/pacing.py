"""Sends records by the clock, and times the watches that show them."""
import selectors
import time

MAX_BURST = 200  # so that catching up after a stall can't overflow the server's socket


def expect_watches_to_keep_up(server, watches, rate, total, datagram_for):
    """Sends `rate` datagrams a second, of one record each. No watch may fall a second behind."""
    reading = selectors.DefaultSelector()
    for watch in watches:
        reading.register(watch.tcp, selectors.EVENT_READ)

    shown = {watch.tcp: 0 for watch in watches}
    start, sent, worst_delay = time.monotonic(), 0, 0
    while (least := min(shown.values())) < total:
        elapsed = time.monotonic() - start
        worst_delay = max(worst_delay, elapsed - least / rate)
        assert worst_delay < 1, f"a watch has shown {least} of {sent} records"
        for n in range(sent, min(int(elapsed * rate) + 1, total, sent + MAX_BURST)):
            server.transmit(*datagram_for(n))
            sent += 1
        for key, _ in reading.select(0.001):
            shown[key.fileobj] += key.fileobj.recv(1 << 20).count(b"\n")

    print(f"the longest delay was {worst_delay:.2f} s")
