#!/usr/bin/env python3
"""A client sends a line, and leaves with something unread, which resets their connection. A real
system keeps what arrived before a reset, and a scene's network doesn't."""
import time

from support.real_server import expect, fresh_server, run_cases


def volunteer_hangs_up_and_leaves():
    with fresh_server() as server:
        for number in range(1, 1001):
            ann = server.ready_volunteer("ann")
            donor = server.ring(ann, number)
            donor.send("say Twenty dollars")
            time.sleep(0.002)
            donor.send("say Goodbye")
            ann.send("hangup")
            ann.close()
            donor.expect("ended")
            donor.close()
        server.expect_report("calls=1000 waiting=0 talking=0 finished=1000 abandoned=0")


def donor_pledges_and_leaves():
    with fresh_server() as server:
        ann = server.ready_volunteer("ann")
        for number in range(1, 1001):
            donor = server.ring(ann, number)
            ann.send("say How much")
            time.sleep(0.002)
            ann.send("say Hello")
            donor.send("say Twenty dollars")
            donor.close()
            ann.expect("heard Twenty dollars", "ended")
            ann.send("ready")
            # Her last words may have come after the end of the call.
            told = ann.receive()
            expect(ann.receive() if told == "error not-in-a-call" else told, "ready")


def leave_with(client, *lines):
    """The server is still trying to write when these lines arrive, so no race is needed."""
    client.send(*["?"] * 40_000)
    time.sleep(0.5)
    client.send(*lines)
    client.wait_until_delivered()
    client.close()


def either_side_speaks_and_leaves(leaver, last_lines, told):
    with fresh_server() as server:
        ann, donor = server.start_call()
        going, staying = (ann, donor) if leaver == "ann" else (donor, ann)
        leave_with(going, "say One", "x" * 2000, "say Two", *last_lines)
        staying.expect("heard One", "heard Two", told)


def donor_books_and_leaves():
    with fresh_server() as server:
        leave_with(server.greet("call", "holding 1"), "ringback 5550101")
        server.await_report("booked=1")


def volunteer_reaches_a_donor_and_leaves():
    with fresh_server() as server:
        ann = server.start_ring_back()
        leave_with(ann, "hangup")
        server.await_report("won-back=1")


def producer_starts_an_appeal_and_leaves():
    with fresh_server() as server:
        leave_with(server.producer(), "appeal Ward")
        server.await_report("name=Ward")


run_cases(
    (volunteer_hangs_up_and_leaves,),
    (donor_pledges_and_leaves,),
    (either_side_speaks_and_leaves, "ann", ["hangup"], "ended"),
    (either_side_speaks_and_leaves, "ann", [], "cut-off"),
    (either_side_speaks_and_leaves, "donor", ["hangup"], "ended"),
    (either_side_speaks_and_leaves, "donor", [], "ended"),
    (donor_books_and_leaves,),
    (volunteer_reaches_a_donor_and_leaves,),
    (producer_starts_an_appeal_and_leaves,),
)
