#!/usr/bin/env python3
"""Volunteers can't use up a small machine's connections, so a donor is still counted. Once producers
have, it refuses newcomers without counting them, and everyone on hold keeps their place."""
from support.real_server import expect, fresh_server, token

MAX_FILES = 128


def first_refusal(server, greeting, welcome):
    """Opens connections with this greeting until one isn't welcomed, and returns what it's told."""
    for _ in range(MAX_FILES):
        reply = server.connect(greeting).receive()
        if reply != welcome:
            return reply


with fresh_server("--max-waiting", "40", max_files=MAX_FILES) as server:
    producer = server.producer()
    for place in range(1, 41):
        server.greet("call", f"holding {place}")

    refusal = first_refusal(server, f"volunteer {token('ann')}", "paused")
    expect(refusal, "error too-many-volunteers")
    server.greet("call", "busy")

    expect(first_refusal(server, f"producer {token('pat')}", "ok"), "error overloaded")
    server.greet("call", "error overloaded")

    producer.send("report")
    expect(
        producer.receive().split(" predicted=")[0],
        "appeal 0 calls=41 waiting=40 talking=0 finished=0 abandoned=0 turned-away=1",
    )
    server.stop()
