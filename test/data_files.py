#!/usr/bin/env python3
"""Runs the built program on one rename, beside a large data file that didn't change."""
import os
import subprocess

RENAME = "=== u.py\nold  new\n1    1    renamed function `load` to `read`"


def check(title, data):
    for top, name in ("old", "load"), ("new", "read"):
        os.makedirs(top, exist_ok=True)
        for path, source in ("u.py", f"def {name}(): return 1\n"), ("data.py", data):
            with open(f"{top}/{path}", "w", encoding="utf-8") as file:
                file.write(source)

    # It takes under a second. A cost that grows with the square of the size takes minutes.
    print(title, flush=True)
    result = subprocess.run([os.environ["PROGRAM"], "old", "new"], capture_output=True, text=True, timeout=10)
    assert (result.returncode, result.stdout, result.stderr) == (1, f"{RENAME}\n", ""), result


trades = [{"id": number, "flow": "import" if number % 2 else "export", "tons": number} for number in range(10_000)]
check("records on one line", f"TRADES = {trades!r}\n")
