#!/usr/bin/env python3
# README.md's example runs as shown, and prints the lines that it shows. Only the port and the build
# are ours, so this starts the broker by README.md's commands and not through the harness.
import os
import re
import signal
import subprocess
from pathlib import Path

PORT = os.environ["PORT"]

readme = (Path(__file__).resolve().parent.parent / "README.md").read_text().replace("9000", PORT)
start, session, shown = re.findall(r"^```\w+\n(.*?)^```$", readme, re.MULTILINE | re.DOTALL)

os.mkdir("tmp")
os.symlink(os.environ["PROGRAM"], "tmp/main")
commands = ["bash", "-c", start.removeprefix("stet build\n")]
with subprocess.Popen(commands, stdout=subprocess.PIPE, text=True, start_new_session=True) as shell:
    try:
        assert f"It prints `{shell.stdout.readline().strip()}`" in readme
        printed = subprocess.check_output(["bash", "-c", session], text=True, timeout=30)
        assert printed == shown, printed
    finally:
        os.killpg(shell.pid, signal.SIGKILL)
