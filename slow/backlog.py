#!/usr/bin/env python3
"""After a backlog, a scientist who reads at the pace in README.md gets every reading. One who's
slower either keeps their subscription, or is logged as lost when it ends.

This needs Linux and real time. Run it after `stet build`: slow/backlog.py tmp/main
"""
import itertools
import socket
import sys
import threading
import time
from pathlib import Path

sys.path.insert(0, str(Path(__file__).resolve().parent.parent / "test"))
from harness import TOKEN, Broker

README_PACE = 10_000  # In bytes a second.
SECONDS = 100


def readings(name, seconds):
    return "".join(f"reading {name} {second * 1000} 6490.2\n" for second in seconds).encode()


class Scientist(threading.Thread):
    def __init__(self, pace, backlog, read_size, segment_size=None, buffer_size=None):
        super().__init__(daemon=True)
        self.pace, self.backlog, self.read_size, self.received = pace, backlog, read_size, b""
        self.socket = socket.socket()
        if segment_size:
            self.socket.setsockopt(socket.IPPROTO_TCP, socket.TCP_MAXSEG, segment_size)
        if buffer_size:
            self.socket.setsockopt(socket.SOL_SOCKET, socket.SO_RCVBUF, buffer_size)

    def subscribe(self, port, number):
        self.name, self.address = f"d{number:04}", f"127.0.0.{number + 2}"
        self.socket.bind((self.address, 0))
        self.socket.connect(("127.0.0.1", port))
        self.socket.sendall(f"subscribe {self.name} 1000 4000\n".encode())
        assert self.socket.recv(100) == f"ok\nactive {self.name} 1000\n".encode()
        self.start()

    def run(self):
        while piece := self.socket.recv(self.read_size):
            self.received += piece
            time.sleep(len(piece) / self.pace)


# Returns the scientists who were cut off.
def check(broker, scientists):
    gateway = broker.connect(timeout=5)
    plans = gateway.makefile()
    gateway.sendall(f"gateway {TOKEN} 100000\n".encode())
    plans.readline()
    for number, each in enumerate(scientists):
        each.subscribe(broker.port, number)
        gateway.sendall(readings(each.name, range(each.backlog)))

    for second in range(SECONDS):
        gateway.sendall(b"".join(readings(s.name, [s.backlog + second]) for s in scientists))
        time.sleep(1)

    gateway.sendall(b"capacity 100001\n")
    plan = next(line for line in plans if line.startswith("plan 100001"))
    for each in scientists:
        sent = readings(each.name, range(each.backlog + SECONDS))
        assert sent.startswith(each.received)
        if each.pace >= README_PACE:
            assert each.name in plan and each.received == sent, each.name

    return [each for each in scientists if each.name not in plan]


def main():
    # 7,200 readings are 208 KB, and 17,500 are just under 512 KB.
    ways = itertools.product([7200, 17_500], [512, 8192, 65_536], [None, 1460], [None, 150_000])
    scientists = [Scientist(290, 7200, 29), *(Scientist(README_PACE, *way) for way in ways)]
    with Broker([f"d{number:04}" for number in range(len(scientists))]) as broker:
        lost = check(broker, scientists)

    assert broker.closings == [f"closed {each.address} lost" for each in lost], broker.closings


main()
