#!/usr/bin/env python3
"""Runs the built program on a long file, a deep one and a long chain, each slightly edited."""
import ast
import os
import subprocess


def rows(before, after):
    for name, source in ("old.py", before), ("new.py", after):
        with open(name, "w") as file:
            file.write(source)
    result = subprocess.run([os.environ["PROGRAM"], "old.py", "new.py"], capture_output=True, text=True)
    assert (result.returncode, result.stderr) == (1, ""), result
    return [" ".join(line.split()) for line in result.stdout.splitlines()[1:] if line]


def function(number):
    return f"def f{number}(x,y):\n  z=x*{number}+y\n  if z>0:\n    return g(x,z)\n  return None\n"


# Three changes in 20,000 lines, none of which keeps its layout.
functions = [function(number) for number in range(4000)]
edited = functions[1:] + functions[:1]
edited[999] = edited[999].replace("z>0", "z>=0")
edited[1999] = edited[1999].replace("z", "total")
found = rows("".join(functions), ast.unparse(ast.parse("".join(edited))))

# What was only reformatted is the other 3,998 functions, and two statements in f1000.
assert found == [
    "5003 5997 f1000: changed `>` to `>=` in `if z >= 0:`",
    "10002 11996 f2000: renamed `z` to `total` in 3 places (old lines 10002-10004; new lines 11996-11998)",
    "1-5 23995-23999 moved function `f0`, now after function `f3999`",
    "Only the layout or comments changed in 4,000 statements.",
], found

# This is nearly as deep as Python can parse.
found = rows("x = a" + "+a" * 2500, "x = b" + " + a" * 2500)
assert len(found) == 1 and found[0].startswith("1 1 changed `a` to `b` in `b + a + a"), found


def chain(numbers):
    return "if " + "elif ".join(f"x == {number}:\n  y = {number}\n" for number in numbers)


# And this chain is nearly as long. One branch goes, one moves and one is edited.
numbers = list(range(2500))
found = rows(chain(numbers), chain(numbers[1:1000] + numbers[1001:] + [0]).replace("y = 2000", "y = 0"))
assert found == [
    "2001-2002 (1998) deleted `elif x == 1000:` and its body",
    "4002 3998 changed `2000` to `0` in `y = 0`",
    "1-2 4997-4998 moved `if x == 0:`, now after `elif x == 2499:`",
], found
