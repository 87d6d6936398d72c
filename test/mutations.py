#!/usr/bin/env python3
"""Checks the built program against ast.dump, on every small change to a file with all kinds of syntax.

Stet checks the edits against the trees that the glue gives it. This checks that those trees lose nothing.
"""
import ast
import copy
import os
import subprocess
from concurrent.futures import ThreadPoolExecutor

SAMPLE = '''
"""A docstring."""
import a.b as c, d
from ..e import f as g
@h
class I(J, k=1):
    l: int = 2
    async def m(n, /, o: p = 3, *q, r=4, **s) -> t:
        global u, v
        async with w as x, y:
            async for z in a: await b
            else: yield from c
def d(e):
    nonlocal f
    while not g and h < i <= j: break
    try: del k[1:2:3], l.m
    except N as o: raise P from q
    else: assert r, s
    finally: t += -u * 5.0
    if v: return {w: x, **y}
    elif (z := lambda a=6: b): c = d = f"{e!r:>{f}} g" if h else b"i"
    j(*k, l=[m async for m in n if o], **{p: q for p, q in {r}})
match s:
    case [1, *t] | {"u": None, **v} if w: pass
    case X(y, z=_) as a: continue
'''

SWAPS = {ast.Mult: ast.Div, ast.Add: ast.Sub, ast.USub: ast.Invert, ast.Not: ast.UAdd, ast.And: ast.Or,
         ast.Lt: ast.Gt, ast.LtE: ast.In}


def variants(value):
    if isinstance(value, list):
        for index, item in enumerate(value):
            yield value[:index] + value[index + 1:]
            yield from (value[:index] + [other] + value[index + 1:] for other in variants(item) if other)
        yield value[::-1]
    elif type(value) in SWAPS:
        yield SWAPS[type(value)]()
    elif isinstance(value, (str, bytes, int, float)):
        yield value + value
        yield 0 if value == 1 else None
    else:
        yield None


def mutants(tree):
    for position, node in enumerate(ast.walk(tree)):
        for field, value in ast.iter_fields(node):
            for variant in variants(value):
                mutant = copy.deepcopy(tree)
                setattr(list(ast.walk(mutant))[position], field, variant)
                try:
                    source = ast.unparse(mutant)
                    ast.parse(source)
                except (SyntaxError, ValueError, TypeError, AttributeError, IndexError):
                    continue  # The change didn't leave a valid tree.
                yield source


def check(number, source):
    name = f"mutant{number}.py"
    with open(name, "w") as file:
        file.write(source)
    result = subprocess.run([os.environ["PROGRAM"], "sample.py", name], capture_output=True, text=True)
    expected = int(ast.dump(ast.parse(source)) != ast.dump(ast.parse(SAMPLE)))
    assert (result.returncode, result.stderr) == (expected, ""), f"{source}\n{result}"


with open("sample.py", "w") as file:
    file.write(SAMPLE)

sources = sorted(set(mutants(ast.parse(SAMPLE))))
assert len(sources) > 150 and ast.unparse(ast.parse(SAMPLE)) in sources
with ThreadPoolExecutor(4) as pool:
    list(pool.map(check, range(len(sources)), sources))
