#!/usr/bin/env python3
"""A scientist whose machine vanishes gives up their share of the link within two minutes, and is
logged once as lost. One who's only silent keeps theirs, and one who hangs up isn't logged.

This needs Linux and real time. Run it after `stet build`: slow/vanish.py tmp/main
"""
import ctypes
import socket
import struct
import sys
import time
from pathlib import Path

sys.path.insert(0, str(Path(__file__).resolve().parent.parent / "test"))
from harness import TOKEN, Broker

SO_ATTACH_FILTER = 26
BPF_RETURN = 6

# The longest wait is for someone whose first reading is sent just before TCP's probes give up.
FIRST_READINGS = {f"gone.late{second}": second for second in range(50, 66)}


class Client:
    def __init__(self, broker):
        self.socket = broker.connect(timeout=5)
        self.lines = self.socket.makefile()

    def send(self, line):
        self.socket.sendall(f"{line}\n".encode())

    def wait_for(self, prefix):
        return next(line.strip() for line in self.lines if line.startswith(prefix))

    def vanish(self):
        """From now on this socket drops every packet, so the broker's go unanswered."""
        drop_all = ctypes.create_string_buffer(struct.pack("HBBI", BPF_RETURN, 0, 0, 0))
        program = struct.pack("HP", 1, ctypes.addressof(drop_all))
        self.socket.setsockopt(socket.SOL_SOCKET, SO_ATTACH_FILTER, program)


def check(broker, scientists):
    gateway = Client(broker)
    gateway.send(f"gateway {TOKEN} 3000")
    for name, scientist in scientists.items():
        scientist.send(f"subscribe {name} 1000 1000")
        scientist.wait_for("active")

    leaver = Client(broker)
    leaver.send("subscribe here.quiet 1000 1000")
    leaver.wait_for("active")
    leaver.socket.shutdown(socket.SHUT_RDWR)

    time.sleep(1)  # Until all that they've been sent is acknowledged.
    for name, scientist in scientists.items():
        if name.startswith("gone"):
            scientist.vanish()

    for second in range(120):
        if second == 75:
            gateway.send("capacity 4000")
            plan = gateway.wait_for("plan 4000")
            assert "gone.busy" not in plan and "gone.quiet" not in plan, plan
        for name, first in {"gone.busy": 0, "here.busy": 0, **FIRST_READINGS}.items():
            if second >= first:
                gateway.send(f"reading {name} {second * 1000} 1")
        time.sleep(1)

    gateway.send("capacity 5000")
    plan = gateway.wait_for("plan 5000")
    assert plan == "plan 5000 here.busy=1000 here.quiet=1000", plan


def main():
    # TCP finds a lost peer in one way while there's data to send, and in another when there's none.
    names = ["gone.busy", "gone.quiet", "here.busy", "here.quiet", *FIRST_READINGS]
    with Broker(names) as broker:
        # These outlast the broker, since closing one with unread lines would be logged as a loss.
        scientists = {name: Client(broker) for name in names}
        check(broker, scientists)

    lost = ["closed 127.0.0.1 lost" for name in names if name.startswith("gone")]
    assert broker.closings == lost, broker.closings


main()
