#!/usr/bin/env python3
"""A volunteer's link dies, or breaks for a moment. It's the kernel that notices, so this takes real
sockets and real time."""
import ctypes
import os
import socket
import struct
import time

from support.real_server import expect, fresh_server, run_cases

SILENT_SECONDS = int(os.environ.get("SILENT_SECONDS", 25))  # After a break.
SO_ATTACH_FILTER, SO_DETACH_FILTER = 26, 27
DROP_EVERY_PACKET = ctypes.create_string_buffer(struct.pack("HBBI", 0x06, 0, 0, 0))


def cut_link(client):
    """Returns when it was cut. The client's kernel answers nothing from then on."""
    program = struct.pack("HP", 1, ctypes.addressof(DROP_EVERY_PACKET))
    client.socket.setsockopt(socket.SOL_SOCKET, SO_ATTACH_FILTER, program)
    return time.monotonic()


def mend_link(client):
    client.socket.setsockopt(socket.SOL_SOCKET, SO_DETACH_FILTER, 0)


def time_left(died_at):
    return max(died_at + 30 - time.monotonic(), 0)


def fall_behind(_ann, donor):
    for _ in range(1000):
        donor.send("say " + "x" * 1000)
    while donor.receive(timeout=0.5) is not None:
        pass


def flood_server(ann, _donor):
    """Sends bad commands, and reads no refusal, until the server makes her wait."""
    ann.socket.settimeout(0.5)
    try:
        while True:
            ann.socket.sendall(b"?\n" * 1000)
    except socket.timeout:
        pass


def begin_a_line(ann, _donor):
    ann.socket.sendall(b"say Thank")


def begin_an_overlong_line(ann, _donor):
    ann.socket.sendall(b"x" * 2000)


def dies_in_a_call(donor_speaks_after, prepare=None):
    with fresh_server() as server:
        ann, donor = server.start_call()
        bo = server.ready_volunteer("bo")
        if prepare:
            prepare(ann, donor)
        time.sleep(0.5)  # Her kernel acknowledges what it has.
        died_at = cut_link(ann)
        told = donor.receive(timeout=donor_speaks_after or time_left(died_at))
        if told is None and donor_speaks_after:
            donor.send("say hello?")
            told = donor.receive(timeout=time_left(died_at))
        expect(told, "cut-off")
        donor.expect("answered bo")
        bo.expect("call 1 long")


def dies_while_ready(donor_rings_after):
    with fresh_server() as server:
        ann, bo = server.ready_volunteer("ann"), server.ready_volunteer("bo")
        time.sleep(0.5)
        died_at = cut_link(ann)
        time.sleep(donor_rings_after)
        donor = server.connect("call")
        told = donor.receive()
        if told == "answered ann" or donor_rings_after <= 5:
            expect((told, donor.receive(timeout=time_left(died_at))), ("answered ann", "cut-off"))
            told = donor.receive()
        expect(told, "answered bo")
        bo.expect("call 1 long")


def dies_while_dialing():
    with fresh_server() as server:
        ann = server.start_ring_back()
        time.sleep(time_left(cut_link(ann)))
        server.expect_report("waiting=1 talking=0 finished=0")


def breaks_for_five_seconds(after_silence_of, donor_speaks_after):
    with fresh_server() as server:
        ann, donor = server.start_call()
        time.sleep(after_silence_of)
        broke_at = cut_link(ann)
        if donor_speaks_after is not None:
            time.sleep(donor_speaks_after)
            donor.send("say hello?")
        time.sleep(max(broke_at + 5 - time.monotonic(), 0))
        mend_link(ann)
        if donor_speaks_after is not None:
            ann.expect("heard hello?")
        expect((donor.receive(timeout=SILENT_SECONDS), ann.receive(timeout=0)), (None, None))
        server.expect_report("talking=1")


# Sending to a dead link starts a new timer, so the worst moment for it is just before the old
# one runs out. These try every second, and don't assume when that is.
cases = [(dies_in_a_call, after) for after in [None, *range(1, 30)]]
cases += [(dies_while_ready, after) for after in range(0, 30, 3)]
cases += [
    (dies_in_a_call, None, prepare)
    for prepare in [fall_behind, flood_server, begin_a_line, begin_an_overlong_line]
]
cases += [(dies_while_dialing,)]
cases += [
    (breaks_for_five_seconds, silence, after)
    for silence in [0, 1.9, 3.9, 5.9, 9.9]
    for after in [None, 0, 4.5]
]
run_cases(*cases)
