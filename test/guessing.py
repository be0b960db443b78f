#!/usr/bin/env python3
# How soon a line is refused says nothing about how near it is to a token. For each digit of the
# token, a stranger who knows the 10 bytes before it times all 16 guesses, and picks the fastest.
import random
import statistics
import time

from harness import Broker

START = "shinkai6500-"
TOKEN = START + "9f3c71be04d8a25e6b90c4f7138ad5e2"
DIGITS = "0123456789abcdef"

# Of the 32 picks, chance gets 2 right on average, and more than this once in 40 million runs.
MOST_BY_CHANCE = 12


def time_to_refuse(guess):
    with broker.connect() as client:
        client.sendall(b"link\n")
        assert client.recv(100) == b"link down\n"
        line = guess.encode() + bytes(69) + b"\n"
        started = time.perf_counter_ns()
        client.sendall(line)
        assert client.recv(100) == b"error bad-line\n"
        return time.perf_counter_ns() - started


def pick_digit(known):
    times = {digit: [] for digit in DIGITS}
    for _ in range(25):
        for digit in random.sample(DIGITS, 16):
            times[digit].append(time_to_refuse(known + digit))

    return min(DIGITS, key=lambda digit: statistics.median(times[digit]))


with Broker(tokens=f"ship:{TOKEN}") as broker:
    places = range(len(START), len(TOKEN))
    right = sum(pick_digit(TOKEN[at - 10 : at]) == TOKEN[at] for at in places)
    assert right <= MOST_BY_CHANCE, f"timing found {right} of the 32 digits"
