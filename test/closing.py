#!/usr/bin/env python3
# The built broker's log names the machine that was cut off. A scene can't show that, since all of
# its clients are at 127.0.0.1. It also has every line when many send the longest one at once.
from concurrent.futures import ThreadPoolExecutor

from harness import TOKEN, Broker, reset

LONGEST_TOKEN = (TOKEN[::-1] * 128)[:4077]


def refused(address, line):
    with broker.connect(address) as client:
        client.sendall(line + b"\n")
        return client.makefile("rb").read().decode()


def check_addresses():
    assert refused("127.0.0.7", b"hello") == "error bad-line\n"
    assert refused("127.0.0.8", b"x" * 5000) == "error line-too-long\n"
    return ['closed 127.0.0.7 bad-line "hello"', "closed 127.0.0.8 line-too-long"]


# The broker is paused, so that the client has gone by the time its line is read.
def check_reset():
    with broker.connect("127.0.0.9") as client:
        client.sendall(b"link\n")
        assert client.recv(100) == b"link down\n"
        with broker.paused():
            client.sendall(b"bye\n")
            reset(client)

    return ['closed 127.0.0.9 bad-line "bye"']


# The broker is paused, so that it has readings for a scientist by the time they've hung up. Its
# writes then fail as they do after a reset, but only the one who did reset is logged.
def check_hang_ups():
    with broker.connect("127.0.0.1") as gateway:
        gateway.sendall(f"gateway {TOKEN} 2000\n".encode())
        assert gateway.recv(100) == b"plan 2000\n"
        orderly, abrupt = broker.connect("127.0.0.12"), broker.connect("127.0.0.13")
        for client in orderly, abrupt:
            client.sendall(b"subscribe depth 1000 1000\n")
            assert client.recv(100) == b"ok\nactive depth 1000\n"

        with broker.paused():
            gateway.sendall(b"".join(b"reading depth %d 1\n" % (i * 1000) for i in range(50)))
            orderly.sendall(b"link\n" * 5)
            orderly.close()
            reset(abrupt)

        assert b"plan 2000\n" in gateway.makefile("rb")

    return ["closed 127.0.0.13 lost"]


def check_longest_lines():
    sign_in = f"gateway {LONGEST_TOKEN} 1000000001".encode()
    assert refused("127.0.0.10", sign_in) == "error bad-capacity\n"
    with ThreadPoolExecutor(200) as pool:
        replies = list(pool.map(lambda _: refused("127.0.0.11", b'"' * 4096), range(200)))

    assert replies == ["error bad-line\n"] * 200
    return [
        'closed 127.0.0.10 bad-capacity "[hidden]"',
        *['closed 127.0.0.11 bad-line "[hidden]"'] * 200,
    ]


with Broker(tokens=f"ship:{TOKEN},spare:{LONGEST_TOKEN}") as broker:
    expected = check_addresses() + check_reset() + check_hang_ups() + check_longest_lines()

assert sorted(broker.closings) == sorted(expected), broker.closings
