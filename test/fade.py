#!/usr/bin/env python3
# A fade is heeded within 2 s while 200 scientists subscribe to 100 measurements each and readings
# arrive, and no reading that came before it is lost or reordered.
import os
import random
import re
import selectors
import socket
import subprocess
import time

TOKEN = "0123456789abcdef0123456789abcdef"
PORT = int(os.environ["PORT"])
READINGS_PER_SECOND = 90

# Each request takes longer than the last, so slow/fade.sh tries a fade near the end.
FADE_AFTER = int(os.environ.get("FADE_AFTER", 11_000))


class Client:
    def __init__(self):
        self.socket = socket.create_connection(("127.0.0.1", PORT), 30)
        self.socket.setsockopt(socket.IPPROTO_TCP, socket.TCP_NODELAY, 1)
        self.partial = b""
        selector.register(self.socket, selectors.EVENT_READ, self)

    def send(self, line):
        self.socket.sendall(f"{line}\n".encode())

    def receive(self):
        received = self.socket.recv(1 << 20)
        assert received, "the broker closed a connection"
        lines, ending, self.partial = (self.partial + received).rpartition(b"\n")
        self.hear((lines + ending).decode())


class Gateway(Client):
    def __init__(self, capacity):
        super().__init__()
        self.is_signed_in = self.has_empty_plan = False
        self.send(f"gateway {TOKEN} {capacity}")

    def hear(self, lines):
        self.is_signed_in = True
        self.has_empty_plan |= "plan 1000\n" in lines


class Scientist(Client):
    def __init__(self, requests):
        super().__init__()
        self.unsent, self.accepted, self.suspended, self.readings = requests, 0, set(), []

    def subscribe(self, count):
        if self.unsent:
            self.send("\n".join(f"subscribe {request}" for request in self.unsent[:count]))
            del self.unsent[:count]

    # The `active` lines are too many to look at one by one.
    def hear(self, lines):
        assert "error" not in lines, lines
        self.suspended.update(re.findall(r"suspended (\w+) no-room\n", lines))
        self.readings += map(int, re.findall(r"reading m0 (\d+) ", lines))
        if "ok\n" in lines:
            self.accepted += lines.count("ok\n")
            self.subscribe(1)

    def is_suspended(self):
        return len(self.suspended) >= max(self.accepted, 1)


def draw_requests(rng):
    return [
        f"m{name} {rng.randint(1000, 10_000)} {rng.randint(300_000, 600_000)} "
        + rng.choice(["high", "normal", "low"])
        for name in rng.sample(range(1, 1000), 100)
    ]


def listen():
    for key, _ in selector.select(0.005):
        key.data.receive()


def state_fade(gateway):
    gateway.send("capacity 1000")
    return gateway


# Readings that the old gateway sent last may rightly be ignored.
def take_over_with_fade(gateway):
    selector.unregister(gateway.socket)
    return Gateway(1000)


# The scientists send `at_once` requests before they wait for an `ok`. The fade comes once `after`
# of the 20,000 have been accepted, or when `seconds` have passed.
def check(fade, at_once, after=20_000, seconds=600):
    gateway = first_gateway = Gateway(10_000)
    while not gateway.is_signed_in:
        listen()

    # The first scientist is owed every reading of m0, which is every tenth that's sent.
    rng = random.Random(1)
    watcher = Scientist(["m0 1000 1000 high", *draw_requests(rng)[1:]])
    watcher.subscribe(1)
    while not watcher.accepted:
        listen()

    scientists = [watcher] + [Scientist(draw_requests(rng)) for _ in range(199)]
    for each in scientists[1:]:
        each.subscribe(at_once)

    started, sent = time.monotonic(), 0
    while sum(s.accepted for s in scientists) < after and time.monotonic() < started + seconds:
        listen()
        while sent < (time.monotonic() - started) * READINGS_PER_SECOND:
            name = rng.randrange(1, 1000) if sent % 10 else 0
            gateway.send(f"reading m{name} {sent * 100} 6490.2")
            sent += 1

    faded = time.monotonic()
    gateway = fade(gateway)
    while not (gateway.has_empty_plan and all(each.is_suspended() for each in scientists)):
        listen()

    delay = time.monotonic() - faded
    print(f"{fade.__name__}, with {at_once} at once: heeded in {delay:.2f} s")
    assert delay < 2
    if gateway is first_gateway:
        assert watcher.readings == list(range(0, sent * 100, 1000))


with open("catalog.txt", "w") as catalog:
    catalog.writelines(f"m{i} 100\n" for i in range(1000))

for case in [
    dict(fade=state_fade, at_once=1, after=FADE_AFTER),
    dict(fade=state_fade, at_once=100, seconds=3),
    dict(fade=take_over_with_fade, at_once=100, seconds=3),
]:
    selector = selectors.DefaultSelector()
    options = f"--listen 127.0.0.1:{PORT} --catalog catalog.txt --crew-reserve 1000"
    broker = subprocess.Popen(
        [os.environ["PROGRAM"], *options.split()],
        env={"GATEWAY_TOKENS": f"ship:{TOKEN}"},
        stdout=subprocess.PIPE,
    )
    try:
        assert broker.stdout.readline().startswith(b"listening")
        check(**case)
    finally:
        broker.kill()
        broker.wait()
