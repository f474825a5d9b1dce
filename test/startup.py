#!/usr/bin/env python3
"""The program only starts with an admin's token of at least 16 bytes."""
import os
import subprocess
import urllib.request

from service import ADMIN_TOKEN, running

settings = {name: value for name, value in os.environ.items() if name != "ADMIN_TOKEN"}
for token in [{}, {"ADMIN_TOKEN": ADMIN_TOKEN[:15]}]:
    ended = subprocess.run(
        [os.environ["PROGRAM"]], env=settings | token, capture_output=True, text=True, timeout=60
    )
    assert ended.returncode == 2 and "ADMIN_TOKEN" in ended.stderr, ended

assert len(ADMIN_TOKEN) == 16
with running() as server:
    assert urllib.request.urlopen(f"http://127.0.0.1:{server.port}/healthz").status == 200
