"""Runs the built server on real sockets, for what a scene's network can't show. It needs the
program's path in PROGRAM."""
import contextlib
import fcntl
import os
import socket
import subprocess
import sys
import termios
import time
from concurrent.futures import ThreadPoolExecutor

# How long to wait for something that should happen at once, on however slow a machine.
PROMPTLY = 20


def token(name):
    return f"{name}-0123456789abcdef"


def expect(actual, expected):
    assert actual == expected, f"expected {expected!r}, but got {actual!r}"


class Client:
    def __init__(self, port):
        self.socket = socket.create_connection(("127.0.0.1", port), PROMPTLY)
        self.socket.setsockopt(socket.IPPROTO_TCP, socket.TCP_NODELAY, 1)
        self.unread = b""

    def send(self, *lines):
        self.socket.settimeout(PROMPTLY)
        self.socket.sendall("".join(f"{line}\n" for line in lines).encode())

    def receive(self, timeout=PROMPTLY):
        """Returns the next line, or None if none comes in time."""
        self.socket.settimeout(timeout)
        while b"\n" not in self.unread:
            try:
                more = self.socket.recv(65536)
            except (socket.timeout, BlockingIOError):
                return None
            assert more, "the server closed the connection"
            self.unread += more
        line, self.unread = self.unread.split(b"\n", 1)
        return line.decode()

    def expect(self, *lines):
        for line in lines:
            expect(self.receive(), line)

    def wait_until_delivered(self):
        """Waits until the server's system has acknowledged all that was sent."""
        deadline = time.monotonic() + PROMPTLY
        while any(fcntl.ioctl(self.socket, termios.TIOCOUTQ, bytes(4))):
            assert time.monotonic() < deadline, "the server's system has no room"
            time.sleep(0.01)

    def close(self):
        self.socket.close()


class Server:
    def __init__(self, process):
        self.process = process
        self.clients = []
        self.port = int(process.stdout.readline().rsplit(":", 1)[1])

    def connect(self, greeting):
        """The connection stays open until it's closed, even if the caller doesn't keep it."""
        client = Client(self.port)
        self.clients.append(client)
        client.send(greeting)
        return client

    def greet(self, greeting, reply):
        client = self.connect(greeting)
        client.expect(reply)
        return client

    def ready_volunteer(self, name):
        volunteer = self.greet(f"volunteer {token(name)}", "paused")
        volunteer.send("ready")
        volunteer.expect("ready")
        return volunteer

    def ring(self, ann, number):
        """Returns a new donor with this number, whom ann answers at once."""
        donor = self.greet("call", "answered ann")
        ann.expect(f"call {number} long")
        return donor

    def start_call(self):
        """Returns ann, and the first donor, who is in a call with her."""
        ann = self.ready_volunteer("ann")
        return ann, self.ring(ann, 1)

    def start_ring_back(self):
        """Returns ann, who is dialing the first donor."""
        self.greet("call\nringback 5550101", "holding 1").expect("booked")
        ann = self.greet(f"volunteer {token('ann')}\nready", "paused")
        ann.expect("dial 1 5550101")
        return ann

    def producer(self):
        return self.greet(f"producer {token('pat')}", "ok")

    def expect_report(self, figures):
        producer = self.producer()
        producer.send("report")
        rows = " ".join(iter(producer.receive, "end")) + " "
        producer.close()
        assert f" {figures} " in rows, f"expected {figures!r} in {rows!r}"

    def await_report(self, figures):
        deadline = time.monotonic() + PROMPTLY
        while time.monotonic() < deadline:
            with contextlib.suppress(AssertionError):
                return self.expect_report(figures)
            time.sleep(0.1)
        self.expect_report(figures)

    def stop(self):
        self.process.terminate()
        expect(self.process.wait(PROMPTLY), 0)


TOKENS = {
    "VOLUNTEER_TOKENS": f"ann:{token('ann')},bo:{token('bo')}",
    "PRODUCER_TOKENS": f"pat:{token('pat')}",
}
NO_TOKENS = {variable: "{}" for variable in TOKENS}


@contextlib.contextmanager
def fresh_server(*flags, tokens=TOKENS, max_files=None):
    command = [os.environ["PROGRAM"], "--listen", "127.0.0.1:0", *flags]
    if max_files:
        command = ["sh", "-c", f'ulimit -n {max_files} && exec "$@"', "sh", *command]
    with subprocess.Popen(
        command, env={**os.environ, **tokens}, stdout=subprocess.PIPE, text=True
    ) as process:
        try:
            yield Server(process)
        finally:
            process.kill()


def attempt(case, *arguments):
    try:
        case(*arguments)
    except (AssertionError, OSError) as error:
        return f"{case.__name__}{arguments}: {error!r}"


def run_cases(*cases):
    """Runs these side by side, and reports each that fails. A case is a function and its arguments."""
    if sys.platform != "linux":
        with open(os.environ["SKIP_FILE"], "w") as reason:
            reason.write("this needs Linux's sockets")
        return

    with ThreadPoolExecutor(len(cases)) as pool:
        errors = [error for error in pool.map(lambda case: attempt(*case), cases) if error]
    if errors:
        sys.exit("\n".join(errors))
