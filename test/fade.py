#!/usr/bin/env python3
# A fade is heeded within 2 s while 200 scientists subscribe to 100 measurements each and readings
# arrive, and no reading that came before it is lost or reordered.
import random
import re
import selectors
import socket
import time

from harness import TOKEN, Broker

READINGS_PER_SECOND = 90


class Network:
    """The connections to one broker."""

    def __init__(self, broker):
        self.broker, self.selector = broker, selectors.DefaultSelector()

    def listen(self):
        for key, _ in self.selector.select(0.005):
            key.data.receive()


class Client:
    def __init__(self, network):
        self.network, self.socket = network, network.broker.connect()
        self.socket.setsockopt(socket.IPPROTO_TCP, socket.TCP_NODELAY, 1)
        self.partial = b""
        network.selector.register(self.socket, selectors.EVENT_READ, self)

    def send(self, line):
        self.socket.sendall(f"{line}\n".encode())

    def receive(self):
        received = self.socket.recv(1 << 20)
        assert received, "the broker closed a connection"
        lines, ending, self.partial = (self.partial + received).rpartition(b"\n")
        self.hear((lines + ending).decode())


class Gateway(Client):
    def __init__(self, network, capacity):
        super().__init__(network)
        self.is_signed_in = self.has_empty_plan = False
        self.send(f"gateway {TOKEN} {capacity}")

    def hear(self, lines):
        self.is_signed_in = True
        self.has_empty_plan |= "plan 1000\n" in lines


class Scientist(Client):
    def __init__(self, network, requests):
        super().__init__(network)
        self.unsent, self.accepted, self.suspended, self.readings = requests, 0, set(), []

    def subscribe(self, count):
        if self.unsent:
            self.send("\n".join(f"subscribe {request}" for request in self.unsent[:count]))
            del self.unsent[:count]

    # The `active` lines are too many to look at one by one.
    def hear(self, lines):
        assert "error" not in lines, lines
        self.suspended.update(re.findall(r"suspended (\w+) no-room\n", lines))
        self.readings += map(int, re.findall(r"reading m0 (\d+) ", lines))
        if "ok\n" in lines:
            self.accepted += lines.count("ok\n")
            self.subscribe(1)

    def is_suspended(self):
        return len(self.suspended) >= max(self.accepted, 1)


def draw_requests(rng):
    return [
        f"m{name} {rng.randint(1000, 10_000)} {rng.randint(300_000, 600_000)} "
        + rng.choice(["high", "normal", "low"])
        for name in rng.sample(range(1, 1000), 100)
    ]


def state_fade(gateway):
    gateway.send("capacity 1000")
    return gateway


# Readings that the old gateway sent last may rightly be ignored.
def take_over_with_fade(gateway):
    gateway.network.selector.unregister(gateway.socket)
    return Gateway(gateway.network, 1000)


# The scientists send `at_once` requests before they wait for an `ok`. The fade comes once `after`
# of the 20,000 have been accepted, or when `seconds` have passed.
def check(fade, at_once, after=20_000, seconds=600):
    with Broker([f"m{i}" for i in range(1000)]) as broker:
        fade_in_a_crowd(Network(broker), fade, at_once, after, seconds)


def fade_in_a_crowd(network, fade, at_once, after, seconds):
    gateway = first_gateway = Gateway(network, 10_000)
    while not gateway.is_signed_in:
        network.listen()

    # The first scientist is owed every reading of m0, which is every tenth that's sent.
    rng = random.Random(1)
    watcher = Scientist(network, ["m0 1000 1000 high", *draw_requests(rng)[1:]])
    watcher.subscribe(1)
    while not watcher.accepted:
        network.listen()

    scientists = [watcher] + [Scientist(network, draw_requests(rng)) for _ in range(199)]
    for each in scientists[1:]:
        each.subscribe(at_once)

    started, sent = time.monotonic(), 0
    while sum(s.accepted for s in scientists) < after and time.monotonic() < started + seconds:
        network.listen()
        while sent < (time.monotonic() - started) * READINGS_PER_SECOND:
            name = rng.randrange(1, 1000) if sent % 10 else 0
            gateway.send(f"reading m{name} {sent * 100} 6490.2")
            sent += 1

    faded = time.monotonic()
    gateway = fade(gateway)
    while not (gateway.has_empty_plan and all(each.is_suspended() for each in scientists)):
        network.listen()

    delay = time.monotonic() - faded
    print(f"{fade.__name__}, with {at_once} at once: heeded in {delay:.2f} s")
    assert delay < 2
    if gateway is first_gateway:
        assert watcher.readings == list(range(0, sent * 100, 1000))


# Each request takes longer than the last, so slow/late_fade.py tries a fade near the end.
if __name__ == "__main__":
    check(state_fade, at_once=1, after=11_000)
    check(state_fade, at_once=100, seconds=3)
    check(take_over_with_fade, at_once=100, seconds=3)
