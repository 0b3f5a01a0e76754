"""Runs the built server on real sockets, for what a scene's network can't show. It needs the
program's path in PROGRAM."""
import contextlib
import os
import socket
import subprocess

# How long to wait for something that should happen at once, on however slow a machine.
PROMPTLY = 20


def token(name):
    return f"{name}-0123456789abcdef"


def expect(actual, expected):
    assert actual == expected, f"expected {expected!r}, but got {actual!r}"


class Client:
    def __init__(self, port):
        self.socket = socket.create_connection(("127.0.0.1", port), PROMPTLY)
        self.socket.setsockopt(socket.IPPROTO_TCP, socket.TCP_NODELAY, 1)
        self.unread = b""

    def send(self, *lines):
        self.socket.settimeout(PROMPTLY)
        self.socket.sendall("".join(f"{line}\n" for line in lines).encode())

    def receive(self, timeout=PROMPTLY):
        """Returns the next line, or None if none comes in time."""
        self.socket.settimeout(timeout)
        while b"\n" not in self.unread:
            try:
                more = self.socket.recv(65536)
            except (socket.timeout, BlockingIOError):
                return None
            assert more, "the server closed the connection"
            self.unread += more
        line, self.unread = self.unread.split(b"\n", 1)
        return line.decode()

    def expect(self, *lines):
        for line in lines:
            expect(self.receive(), line)

    def close(self):
        self.socket.close()


class Server:
    def __init__(self, process):
        self.process = process
        self.port = int(process.stdout.readline().rsplit(":", 1)[1])

    def greet(self, greeting, reply):
        client = Client(self.port)
        client.send(greeting)
        client.expect(reply)
        return client

    def ready_volunteer(self, name):
        volunteer = self.greet(f"volunteer {token(name)}", "paused")
        volunteer.send("ready")
        volunteer.expect("ready")
        return volunteer

    def producer(self):
        return self.greet(f"producer {token('pat')}", "ok")

    def expect_report(self, figures):
        producer = self.producer()
        producer.send("report")
        row = producer.receive()
        assert f" {figures} " in row, f"expected {figures!r} in {row!r}"
        producer.close()


@contextlib.contextmanager
def fresh_server():
    settings = {
        "VOLUNTEER_TOKENS": f"ann:{token('ann')},bo:{token('bo')}",
        "PRODUCER_TOKENS": f"pat:{token('pat')}",
    }
    with subprocess.Popen(
        [os.environ["PROGRAM"], "--listen", "127.0.0.1:0"],
        env={**os.environ, **settings},
        stdout=subprocess.PIPE,
        text=True,
    ) as process:
        try:
            yield Server(process)
        finally:
            process.kill()
