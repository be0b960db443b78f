"""Starts and stops the built broker for the Python scripts in test/ and slow/.

The program is the script's argument, or else the one that `stet test --scripts` puts in PROGRAM.
"""
import contextlib
import os
import signal
import socket
import struct
import subprocess
import sys
import tempfile
from pathlib import Path

TOKEN = "[REDACTED]"


class Broker:
    """A broker that runs for the length of a `with` block, and leaves the crew 1000 bit/s.

    Each of `measurements` takes 100 bits. After the block, `closings` has the log's `closed` lines.
    """

    def __init__(self, measurements=("depth",), tokens=f"ship:{TOKEN}"):
        self.measurements, self.tokens = measurements, tokens

    def __enter__(self):
        with contextlib.ExitStack() as cleanup:
            folder = Path(cleanup.enter_context(tempfile.TemporaryDirectory()))
            catalog, self.log = folder / "catalog.txt", folder / "log"
            catalog.write_text("".join(f"{name} 100\n" for name in self.measurements))
            program = sys.argv[1] if sys.argv[1:] else os.environ["PROGRAM"]
            address = f"127.0.0.1:{os.environ.get('PORT', 0)}"
            self.process = subprocess.Popen(
                [program, "--listen", address, "--catalog", catalog, "--crew-reserve", "1000"],
                env={"GATEWAY_TOKENS": self.tokens},
                stdout=subprocess.PIPE,
                stderr=cleanup.enter_context(self.log.open("w")),
            )
            cleanup.enter_context(self.process)
            cleanup.callback(self.process.kill)

            greeting = self.process.stdout.readline()
            assert greeting.startswith(b"listening"), self.log.read_text()
            self.port = int(greeting.split(b":")[-1])
            self.cleanup = cleanup.pop_all()
            return self

    def __exit__(self, failure, *_):
        with self.cleanup:
            self.process.terminate()  # Unlike a kill, this lets it finish writing its log.
            self.process.wait(10)
            lines = self.log.read_text().split("\n")
            self.closings = [line for line in lines if line.startswith("closed")]
            if failure:
                print("The broker's log ended:", *lines[-20:], sep="\n", file=sys.stderr)

    def connect(self, source="127.0.0.1", timeout=30):
        address = ("127.0.0.1", self.port)
        return socket.create_connection(address, timeout, source_address=(source, 0))

    @contextlib.contextmanager
    def paused(self):
        """All that's done in this block has happened by the time the broker sees any of it."""
        self.process.send_signal(signal.SIGSTOP)
        os.waitpid(self.process.pid, os.WUNTRACED)
        try:
            yield
        finally:
            self.process.send_signal(signal.SIGCONT)


def reset(client):
    """Closes a socket with a reset, and not in an orderly way."""
    client.setsockopt(socket.SOL_SOCKET, socket.SO_LINGER, struct.pack("ii", 1, 0))
    client.close()
