#!/usr/bin/env python3
"""The example in README.md gives the replies that it shows."""
import json
import os
import pathlib
import re
import subprocess

import shop

readme = (pathlib.Path(__file__).resolve().parent.parent / "README.md").read_text()
commands = re.findall(r"```sh\n(.*?)```", readme, re.S)[1:]  # The first builds the server and starts it.
shown = [json.loads(reply) for reply in re.findall(r"```json\n(.*?)```", readme, re.S)]

with shop.server():
    settings = {**os.environ, "ADMIN_TOKEN": shop.TOKEN}
    printed = subprocess.check_output(["bash", "-ec", "".join(commands)], env=settings, text=True)

assert "error" not in printed, printed
assert shown and [json.loads(line) for line in printed.splitlines()[-len(shown) :]] == shown, printed
