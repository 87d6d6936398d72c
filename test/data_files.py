#!/usr/bin/env python3
"""Runs the built program on one rename, beside a large data file whose tree didn't change."""
import os
import subprocess

RENAME = "=== u.py\nold  new\n1    1    renamed function `load` to `read`"


def check(title, data, warning="", comment=""):
    for top, name, ending in ("old", "load", ""), ("new", "read", comment):
        os.makedirs(top, exist_ok=True)
        for path, source in ("u.py", f"def {name}(): return 1\n"), ("data.py", data + ending):
            with open(f"{top}/{path}", "w", encoding="utf-8") as file:
                file.write(source)

    # It takes about a second at most. A cost that grows with the square of the size takes minutes.
    print(title, flush=True)
    result = subprocess.run([os.environ["PROGRAM"], "old", "new"], capture_output=True, text=True, timeout=10)
    assert (result.returncode, result.stdout, result.stderr) == (1, f"{RENAME}{warning}\n", ""), result


trades = [{"id": number, "flow": "import" if number % 2 else "export", "tons": number} for number in range(10_000)]
check("records on one line", f"TRADES = {trades!r}\n")

# A megabyte of text that keeps starting a list of imports, in every way that one can go on or fail to end.
# The real import after it still has to be found.
texts = {
    repr(start + rest + end): (start + rest + end) * (1_000_000 // len(start + rest + end))
    for start in ("import", "from u import load")
    for rest in ("", " (", " (#", " (x)", "\t" * 1000)
    for end in (" ", "\n", "\\\n")
}

# Normalizing a name sorts its accents.
texts["accents"] = "import a" + "\u0301" * 250_000 + "\u0316" * 250_000

for title, text in texts.items():
    data = f"TEXT = '''{text}'''\nfrom u import (x,\n  load)\n"
    check(title[:40], data, f"; but `load` is still imported on data.py:{data.count(chr(10))}")

# With a new comment, the layout of each statement is compared.
check("statements on one line", f"x = '{'a' * 500}'; " * 20_000, comment="# Note")
