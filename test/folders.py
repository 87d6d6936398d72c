#!/usr/bin/env python3
"""Runs the built program on two folders of 2,000 files, of which ten are edited."""
import os
import subprocess
import time


def module(number):
    functions = [f"def f{number}_{n}(x):\n    return x.load({n}) + {number}\n" for n in range(100)]
    return "import os\n" + "".join(functions)


def path(number):
    return f"p{number % 20:02}/m{number:04}.py"


before = {path(number): module(number) for number in range(2000)}
before[path(0)] += "def load(): pass\n"
before[path(1999)] += "from m0000 import load\n"
after = dict(before)

# The renamed name is in every file, though only one imports it.
after[path(0)] = after[path(0)].replace("def load", "def read")
after[path(1)] = after[path(1)].replace("def f1_0(x):\n    return x.load(0) + 1\n", "")
after[path(2)] += "def f1_0(x):\n    return x.load(0) - 1\n"
for number in range(3, 10):
    after[path(number)] = after[path(number)].replace("(99)", "(100)")

for top, files in ("old", before), ("new", after):
    for name, source in files.items():
        os.makedirs(os.path.dirname(f"{top}/{name}"), exist_ok=True)
        with open(f"{top}/{name}", "w") as file:
            file.write(source)


def rows(*options):
    start = time.monotonic()
    result = subprocess.run([os.environ["PROGRAM"], *options, "old", "new"], capture_output=True, text=True)
    seconds = time.monotonic() - start
    assert (result.returncode, result.stderr) == (1, ""), result

    # It takes about a second. Making a tree of every file would take a minute.
    assert seconds < 15, seconds
    lines = [" ".join(line.split()) for line in result.stdout.splitlines()]
    return [line for line in lines if line not in ("", "old new")]


expected = [
    "=== p00/m0000.py",
    "202 202 renamed function `load` to `read`; but `load` is still imported on p19/m1999.py:202",
    "=== p02/m0002.py",
    "p01/m0001.py:2-3 202-203 moved function `f1_0` from p01/m0001.py",
    "p01/m0001.py:3 203 f1_0: changed `+` to `-` in `return x.load(0) - 1`",
]
for number in range(3, 10):
    expected += [f"=== {path(number)}", f"201 201 f{number}_99: changed `99` to `100` in `return x.load(100) + {number}`"]
listed = rows()
assert listed == expected, listed

# All that happened in p01 is that a function left it.
listed = rows("--only", "p01")
assert listed == expected[2:5], listed
