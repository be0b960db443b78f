#!/usr/bin/env python3
# The built broker's log names the machine that was cut off. A scene can't show that, since all of
# its clients are at 127.0.0.1.
import os
import socket
import subprocess

TOKEN = "[REDACTED]"
PORT = int(os.environ["PORT"])


def connect(address):
    return socket.create_connection(("127.0.0.1", PORT), 30, source_address=(address, 0))


def refused(address, line):
    with connect(address) as client:
        client.sendall(line + b"\n")
        return client.makefile("rb").read().decode()


def check_addresses():
    assert refused("127.0.0.7", b"hello") == "error bad-line\n"
    assert refused("127.0.0.8", b"x" * 5000) == "error line-too-long\n"
    return ['closed 127.0.0.7 bad-line "hello"', "closed 127.0.0.8 line-too-long"]


with open("catalog.txt", "w") as catalog:
    catalog.write("depth 100\n")

with open("log", "w") as log:
    options = f"--listen 127.0.0.1:{PORT} --catalog catalog.txt --crew-reserve 1000"
    broker = subprocess.Popen(
        [os.environ["PROGRAM"], *options.split()],
        env={"GATEWAY_TOKENS": f"ship:{TOKEN}"},
        stdout=subprocess.PIPE,
        stderr=log,
    )

try:
    assert broker.stdout.readline().startswith(b"listening")
    expected = check_addresses()
finally:
    broker.terminate()
    broker.wait(10)

with open("log") as log:
    closings = [line for line in log.read().split("\n") if line.startswith("closed")]

assert sorted(closings) == sorted(expected), closings
