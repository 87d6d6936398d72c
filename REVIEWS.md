# Reviews

## 2027-01-07, at 9f3298a

Two bugs. In both, the account reports moves that never happened. No run had a wrong exit code or a failed
check, and no input caused a crash.

**Tried**
- 154 pairs of real folders from the libraries of Python 3.6 to 3.13, with the lines that renames list held
  against the source.
- About 1,100 generated pairs of folders with moves, edits and renames, each whole and with four parts. The
  exit codes agreed with `ast.dump`, no intact function read as deleted, and each row was in some part.
- About 2,800 real functions with one or two known edits.
- Spellings of PATH, odd file names, encodings and line ends, deep nesting, links, a subfolder that can't be
  listed, a folder inside the other, a full disk, `git difftool -d`, and folders of 3,000 files.

### Bug 1: two copies of a function, each edited in its own file, are said to swap files
A vendored copy catches up with the original, which has changed again. All four files are `def fee(t):` and
one more line:

| File | Old | New |
|-|-|-|
| pkg/a.py | `return t * 2` | `return t * 3` |
| vendor/a.py | `return t * 1` | `return t * 2` |

**Right:** pkg/a.py has ``fee: changed `2` to `3` ``, as it does when there's no vendor/. Both files have `fee`
before and after. Even if pkg's old `fee` is taken to have moved intact, NOTES.md says that the namesake it
leaves behind reads as inserted, and not that it came from elsewhere.

**Seen,** with `--only pkg` and without it:

    === pkg/a.py
    old              new
    vendor/a.py:1-2  1-2  moved function `fee` from vendor/a.py
    vendor/a.py:2    2    fee: changed `1` to `3` in `return t * 3`

    === vendor/a.py
    old           new
    pkg/a.py:1-2  1-2  moved function `fee` from pkg/a.py

So pkg's owner is told that a value went from 1 to 3, when it went from 2 to 3, and that change is in no row.
It happens in real code. From pip 18.1 and setuptools 40.6.2 to pip 23.0.1 and setuptools 56.0.0, the class
`LegacyVersion` is said to move from pip/_vendor/packaging/version.py to the same file under pkg_resources/,
and the other way too.

### Bug 2: widening a condition, and testing the old one further in, is told as two `if`s changing places
    # old                                 # new
    def handle(req):                      def handle(req):
        if req.method == 'POST':              if req.method in ('POST', 'PUT'):
            if req.user.is_admin:                 if req.user.is_admin:
                audit(req)                            if req.method == 'POST':
                save(req.body)                            audit(req)
                                                      save(req.body)

**Right:** the condition on line 2 changed, and an `if` was inserted around `audit(req)`. That's what it prints
without the `is_admin` line. Nothing moved, and NOTES.md says that statements which only gain a block around
them haven't.

**Seen:** seven rows. The untouched `is_admin` test is said to be moved and replaced, and `audit(req)` to be deleted.

    3-5  2-6  handle: moved `if req.user.is_admin:` from `if req.method == 'POST':` to function `handle`
    4    (2)  handle: deleted `audit(req)`
    3    2    handle: replaced `req.user.is_admin` with `req.method in ('POST', 'PUT')` in `if req.method in ('POST', 'PUT'):`
    2-5  3-6  handle: moved `if req.method == 'POST':` from function `handle` to `if req.method in ('POST', 'PUT'):`
    2    3    handle: replaced `req.method == 'POST'` with `req.user.is_admin` in `if req.user.is_admin:`
    (2)  4-5  handle: inserted `if req.method == 'POST':` and its body
    5    6    handle: moved `save(req.body)` from `if req.user.is_admin:` to `if req.user.is_admin:`, now after `if req.method == 'POST':`

The same two edits in lib2to3/pgen2/tokenize.py, from Python 3.8 to 3.11, give eleven rows, five of them moves.

### For the owner to decide
README.md or NOTES.md allows each of these, but they could hurt a user. All were seen.
1. **Copying a function hides an edit to the original.** Change `2` to `3` in pkg's `fee`, and add the old
   version in another file. The rows are "moved" and ``inserted function `fee` ``, and neither value is shown.
   The same goes for a method that's copied to a new class in one file.
2. **An unrelated rename outside the part takes over the part's.** pkg/t.py renames its function `run` to
   `start` and misses a call, and a/job.py renames a method likewise. `--only pkg` prints just a section for
   a/job.py, with "also in pkg/t.py". The warning that `run` is still on line 5 is lost, without `--only` too.
3. **`--only` doesn't list a rename that breaks the part.** If u.py renames `load`, and the part still imports
   it, nothing says so. With or without `--only`, nor does an import that was just changed to `load` get a warning.
4. **A function that moved to an outside file with a syntax error reads as deleted,** with exit code 1 and no
   warning. Syntax that's newer than the Python it was built with is enough.
5. **Files with one name in common are one moved file.** One Django app's deleted migration and another's new one
   both define just `Migration`, so `--only blog` shows the new one as edits to shop's.
6. **A rename in a sorted import list isn't one entry.** `from u import load, parse` to
   `from u import parse, read` gives a deletion and an insertion beside the rename.
7. **"No edits." can stand for files that weren't compared.** A part whose only changes are in a .pyi file, or
   behind a link to a subfolder, exits with 0. So do two folders with no Python file.
8. **The second of two changes in a long string isn't shown,** if it's more than about 70 bytes after the first.
   Nothing but the usual `…` says that there's more.
9. **Dropping one term of a sum and adding one at its end changes every term between.** `a + b + c + … + h` to
   `a + c + … + h + z` gives seven rows, and a sum of 300 terms gives 295.
10. **`--only` is as slow as the whole run.** `--only json` on the libraries of Python 3.8 and 3.10 took a minute
    and 1.6 GB. This is open question 1 in NOTES.md.
11. **`git difftool -d -x 'astdiff --only pkg'` doesn't start** with git 2.39, which takes all of that for the
    program's name. README.md speaks of `--only` there, but doesn't say that it takes a wrapper script.
