#!/usr/bin/env python3
"""Checks the built program against ast.dump, on every small change to a file with all kinds of syntax.

Stet checks the edits against the trees that the glue gives it. This checks that those trees lose nothing,
and that their nodes have the right lines.
"""
import ast
import copy
import os
import re
import subprocess
from concurrent.futures import ThreadPoolExecutor

SAMPLE = '''
"""A docstring."""
import a.b as c, d
from ..e import f as g
@h
class I(J, k=1):
    l: int = 2
    async def m(n, /, o: p = 3, *q, r=4, **s) -> t:
        global u, v
        async with w as x, y:
            async for z in a: await b
            else: yield from c
def d(e):
    nonlocal f
    while not g and h < i <= j: break
    try: del k[1:2:3], l.m
    except N as o: raise P from q
    else: assert r, s
    finally: t += -u * 5.0
    if v: return {w: x, **y}
    elif (z := lambda a=6: b): c = d = f"{e!r:>{f}} g" if h else b"i"
    j(*k, l=[m async for m in n if o], **{p: q for p, q in {r}})
match s:
    case [1, *t] | {"u": None, **v} if w: pass
    case X(y, z=_) as a: continue
'''

PLAIN = ast.unparse(ast.parse(SAMPLE))

SWAPS = {ast.Mult: ast.Div, ast.Add: ast.Sub, ast.USub: ast.Invert, ast.Not: ast.UAdd, ast.And: ast.Or,
         ast.Lt: ast.Gt, ast.LtE: ast.In}


def variants(value):
    if isinstance(value, list):
        for index, item in enumerate(value):
            yield value[:index] + value[index + 1:]
            yield from (value[:index] + [other] + value[index + 1:] for other in variants(item) if other)
        yield value[::-1]
    elif type(value) in SWAPS:
        yield SWAPS[type(value)]()
    elif isinstance(value, (str, bytes, int, float)):
        yield value + value
        yield 0 if value == 1 else None
    else:
        yield None


def mutants(tree):
    for position, node in enumerate(ast.walk(tree)):
        for field, value in ast.iter_fields(node):
            for variant in variants(value):
                mutant = copy.deepcopy(tree)
                setattr(list(ast.walk(mutant))[position], field, variant)
                try:
                    source = ast.unparse(mutant)
                    ast.parse(source)
                except (SyntaxError, ValueError, TypeError, AttributeError, IndexError):
                    continue  # The change didn't leave a valid tree.
                yield source


def unnamed_lines(source, cells):
    """Returns the lines that no cell names, without what only says which block they're in."""
    named = set()
    for cell in cells:
        numbers = [int(number) for number in re.findall(r"\d+", cell)]
        named.update(range(numbers[0], numbers[-1] + 1))
    lines = [line.strip() for number, line in enumerate(source.splitlines(), 1) if number not in named]
    return [re.sub("^elif ", "if ", line) for line in lines if line not in ("", "else:", "finally:")]


def check_lines(name, source):
    """With both files in one layout, a line that no row names has to be in the other file too."""
    result = subprocess.run([os.environ["PROGRAM"], "plain.py", name], capture_output=True, text=True)
    rows = [line.split() for line in result.stdout.split("\n\n")[0].splitlines()[1:]]
    for column, (one, other) in enumerate([(PLAIN, source), (source, PLAIN)]):
        rest = iter(unnamed_lines(other, []))
        unnamed = unnamed_lines(one, [row[column] for row in rows])
        assert all(line in rest for line in unnamed), f"{source}\n{result.stdout}"


def check(number, source):
    name = f"mutant{number}.py"
    with open(name, "w") as file:
        file.write(source)
    result = subprocess.run([os.environ["PROGRAM"], "sample.py", name], capture_output=True, text=True)
    expected = int(ast.dump(ast.parse(source)) != ast.dump(ast.parse(SAMPLE)))
    assert (result.returncode, result.stderr) == (expected, ""), f"{source}\n{result}"
    check_lines(name, source)


for name, source in ("sample.py", SAMPLE), ("plain.py", PLAIN):
    with open(name, "w") as file:
        file.write(source)

sources = sorted(set(mutants(ast.parse(SAMPLE))))
assert len(sources) > 150 and PLAIN in sources
with ThreadPoolExecutor(4) as pool:
    list(pool.map(check, range(len(sources)), sources))
