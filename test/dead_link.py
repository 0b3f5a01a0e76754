#!/usr/bin/env python3
"""A volunteer's link dies, or breaks for a moment. It's the kernel that notices, so this takes real
sockets and real time. The cases run side by side, each on its own server."""
import ctypes
import os
import socket
import struct
import sys
import time
from concurrent.futures import ThreadPoolExecutor

from support.real_server import expect, fresh_server

SO_ATTACH_FILTER, SO_DETACH_FILTER = 26, 27
DROP_EVERY_PACKET = ctypes.create_string_buffer(struct.pack("HBBI", 0x06, 0, 0, 0))


def cut_link(client):
    """Returns when it was cut. The client's kernel answers nothing from then on."""
    program = struct.pack("HP", 1, ctypes.addressof(DROP_EVERY_PACKET))
    client.socket.setsockopt(socket.SOL_SOCKET, SO_ATTACH_FILTER, program)
    return time.monotonic()


def mend_link(client):
    client.socket.setsockopt(socket.SOL_SOCKET, SO_DETACH_FILTER, 0)


def expect_handover(donor, bo, died_at):
    expect(donor.receive(timeout=died_at + 30 - time.monotonic()), "cut-off")
    donor.expect("answered bo")
    bo.expect("call 1 long")


def dies_in_a_call(donor_speaks_after):
    with fresh_server() as server:
        ann, bo = server.ready_volunteer("ann"), server.ready_volunteer("bo")
        donor = server.greet("call", "answered ann")
        ann.expect("call 1 long")
        time.sleep(0.5)  # Her kernel acknowledges that.
        died_at = cut_link(ann)
        if donor_speaks_after is not None:
            time.sleep(donor_speaks_after)
            donor.send("say hello?")
        expect_handover(donor, bo, died_at)


def dies_while_ready(donor_rings_after):
    with fresh_server() as server:
        ann, bo = server.ready_volunteer("ann"), server.ready_volunteer("bo")
        time.sleep(0.5)
        died_at = cut_link(ann)
        time.sleep(donor_rings_after)
        expect_handover(server.greet("call", "answered ann"), bo, died_at)


def main():
    if sys.platform != "linux":
        with open(os.environ["SKIP_FILE"], "w") as reason:
            reason.write("this needs Linux's socket filters")
        return

    cases = [(dies_in_a_call, after) for after in [None, 1, 9]] + [(dies_while_ready, 0)]
    with ThreadPoolExecutor(len(cases)) as pool:
        errors = list(pool.map(lambda case: attempt(*case), cases))
    if any(errors):
        sys.exit("\n".join(filter(None, errors)))


def attempt(case, *arguments):
    try:
        case(*arguments)
    except (AssertionError, OSError) as error:
        return f"{case.__name__}{arguments}: {error!r}"


main()
