#!/usr/bin/env python3
"""Runs README.md's example, with the program that's already built and a port that's free."""
import contextlib
import os
import pathlib
import signal
import subprocess

project = pathlib.Path(__file__).resolve().parent.parent
commands = (project / "README.md").read_text().split("```sh\n")[1].split("```")[0]
commands = commands.replace("stet build", 'mkdir tmp && ln -s "$PROGRAM" tmp/main')
commands = commands.replace(":7000", f":{os.environ['PORT']}")
os.symlink(project / "example", "example")

shell = subprocess.Popen(
    ["sh", "-ec", commands], stdout=subprocess.PIPE, text=True, start_new_session=True
)
try:
    lines = shell.communicate(timeout=50)[0].splitlines()
finally:
    with contextlib.suppress(ProcessLookupError):
        os.killpg(shell.pid, signal.SIGKILL)

assert shell.returncode == 0, lines
for end in ["SEND", "RECEIVE"]:
    heard = [line.split()[1] for line in lines if line.startswith(f"{end}: ")]
    assert heard[-2:] == ["PROMISED", "DONE"], lines
assert "The patch has arrived." in lines
