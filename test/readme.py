#!/usr/bin/env python3
"""Runs README.md's example. A `json` block there is the last reply to the `sh` block before it."""
import os
import pathlib
import re
import subprocess
import sys

sys.dont_write_bytecode = True
sys.path.insert(0, os.path.join(os.path.dirname(__file__), "support"))
from register import serving

END_OF_BLOCK = "-----"


def without_times(reply):
    return re.sub(r'"\d{4}-\d\d-\d\dT[\d:.]+Z"', "TIME", reply)


readme = (pathlib.Path(__file__).parent.parent / "README.md").read_text()
[admin_token] = re.findall(r"export ADMIN_TOKEN=(\S+)", readme)
blocks = re.findall(r"```sh\n(.*?)```\n(?:```json\n(.*?)\n```)?", readme, re.DOTALL)
assert any(shown for _, shown in blocks)

with serving(admin_token=admin_token) as server:
    script = "".join(f"{commands}echo {END_OF_BLOCK}\n" for commands, _ in blocks)
    script = script.replace("127.0.0.1:8080", server.url)
    output = subprocess.run(["bash", "-ec", script], check=True, stdout=subprocess.PIPE, text=True).stdout

print(output)
for (_, shown), printed in zip(blocks, output.split(END_OF_BLOCK)):
    replies = printed.strip().splitlines()
    if shown:
        assert without_times(replies.pop()) == without_times(shown)
    assert not any('"error"' in reply for reply in replies)
