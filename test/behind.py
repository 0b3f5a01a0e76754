#!/usr/bin/env python3
"""Someone is behind with their reading, with a real system's buffers full."""
import time

from support.real_server import expect, fresh_server, run_cases

WORDS = "x" * 1000


def talk_nonstop(speaker):
    """Speaks every millisecond for 3 s, and returns how many lines weren't refused."""
    began = time.monotonic()
    for n in range(3000):
        speaker.send(f"say {WORDS}")
        time.sleep(max(began + n / 1000 - time.monotonic(), 0))
    speaker.send("?")
    refusals = list(iter(speaker.receive, "error bad-command"))
    expect(set(refusals), {"error not-delivered"})
    return 3000 - len(refusals)


def volunteer_hangs_up():
    with fresh_server() as server:
        ann, donor = server.start_call()
        bo = server.ready_volunteer("bo")
        accepted = talk_nonstop(donor)
        ann.send("hangup")
        expect(donor.receive(timeout=1), "ended")
        server.expect_report("talking=0 finished=1")
        ann.expect(*[f"heard {WORDS}"] * accepted, "ended")
        expect(bo.receive(timeout=0), None)


def donor_hangs_up():
    with fresh_server() as server:
        ann, donor = server.start_call()
        accepted = talk_nonstop(ann)
        donor.send("hangup")
        expect(ann.receive(timeout=1), "ended")
        donor.expect(*[f"heard {WORDS}"] * accepted, "ended")
        expect(donor.socket.recv(1), b"")


def volunteer_never_reads_again():
    with fresh_server() as server:
        _ann, donor = server.start_call()
        bo = server.ready_volunteer("bo")
        deadline = time.monotonic() + 30
        talk_nonstop(donor)
        expect(donor.receive(timeout=max(deadline - time.monotonic(), 0)), "cut-off")
        donor.expect("answered bo")
        bo.expect("call 1 long")
        expect(bo.receive(timeout=1), None)
        server.expect_report("calls=1 waiting=0 talking=1 finished=0")


run_cases((volunteer_hangs_up,), (donor_hangs_up,), (volunteer_never_reads_again,))
