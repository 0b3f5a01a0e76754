#!/usr/bin/env python3
"""Donors who ring faster than the server can take them still hold in the order that they rang, and
it's the last of them who are turned away. A scene can't show this, since its work takes no time."""
import signal
import time

from support.real_server import NO_TOKENS, expect, fresh_server

with fresh_server("--max-waiting", "80", tokens=NO_TOKENS) as server:
    # Pausing the server makes it fall behind, however fast this machine is.
    server.process.send_signal(signal.SIGSTOP)
    donors = [server.connect("call") for _ in range(100)]
    time.sleep(0.1)
    server.process.send_signal(signal.SIGCONT)

    expect(
        [donor.receive() for donor in donors],
        [f"holding {place}" for place in range(1, 81)] + ["busy"] * 20,
    )
    server.stop()
