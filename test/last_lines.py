#!/usr/bin/env python3
"""A client sends a line, and leaves with something unread, which resets their connection. A real
system keeps what arrived before a reset, and a scene's network doesn't."""
import time

from support.real_server import expect, fresh_server


def start_call(server, ann, number):
    donor = server.greet("call", "answered ann")
    ann.expect(f"call {number} long")
    return donor


def volunteer_hangs_up_and_leaves():
    with fresh_server() as server:
        for number in range(1, 1001):
            ann = server.ready_volunteer("ann")
            donor = start_call(server, ann, number)
            donor.send("say Twenty dollars")
            time.sleep(0.002)
            donor.send("say Goodbye")
            ann.send("hangup")
            ann.close()
            donor.expect("ended")
            donor.close()
        server.expect_report("calls=1000 waiting=0 talking=0 finished=1000 abandoned=0")


def donor_pledges_and_leaves():
    with fresh_server() as server:
        ann = server.ready_volunteer("ann")
        for number in range(1, 1001):
            donor = start_call(server, ann, number)
            ann.send("say How much")
            time.sleep(0.002)
            ann.send("say Hello")
            donor.send("say Twenty dollars")
            donor.close()
            ann.expect("heard Twenty dollars", "ended")
            ann.send("ready")
            # Her last words may have come after the end of the call.
            told = ann.receive()
            expect(ann.receive() if told == "error not-in-a-call" else told, "ready")


volunteer_hangs_up_and_leaves()
donor_pledges_and_leaves()
