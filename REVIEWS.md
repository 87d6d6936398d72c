# Reviews

## 2027-01-07, at 9f3298a

Two bugs. In both, the account reports moves that never happened. No run had a wrong exit code or a failed
check, and no input caused a crash.

**Tried**
- 154 pairs of real folders from the libraries of Python 3.6 to 3.13, with the lines that renames list held
  against the source.
- About 1,100 generated pairs of folders with moves, edits and renames, each whole and with four parts. The
  exit codes agreed with `ast.dump`, no intact function read as deleted, and each row was in some part.
- About 2,800 real functions with one or two known edits.
- Spellings of PATH, odd file names, encodings and line ends, deep nesting, links, a subfolder that can't be
  listed, a folder inside the other, a full disk, `git difftool -d`, and folders of 3,000 files.

### Bug 1: two copies of a function, each edited in its own file, are said to swap files
A vendored copy catches up with the original, which has changed again. All four files are `def fee(t):` and
one more line:

| File | Old | New |
|-|-|-|
| pkg/a.py | `return t * 2` | `return t * 3` |
| vendor/a.py | `return t * 1` | `return t * 2` |

**Right:** pkg/a.py has ``fee: changed `2` to `3` ``, as it does when there's no vendor/. Both files have `fee`
before and after. Even if pkg's old `fee` is taken to have moved intact, NOTES.md says that the namesake it
leaves behind reads as inserted, and not that it came from elsewhere.

**Seen,** with `--only pkg` and without it:

    === pkg/a.py
    old              new
    vendor/a.py:1-2  1-2  moved function `fee` from vendor/a.py
    vendor/a.py:2    2    fee: changed `1` to `3` in `return t * 3`

    === vendor/a.py
    old           new
    pkg/a.py:1-2  1-2  moved function `fee` from pkg/a.py

So pkg's owner is told that a value went from 1 to 3, when it went from 2 to 3, and that change is in no row.
It happens in real code. From pip 18.1 and setuptools 40.6.2 to pip 23.0.1 and setuptools 56.0.0, the class
`LegacyVersion` is said to move from pip/_vendor/packaging/version.py to the same file under pkg_resources/,
and the other way too.

### Bug 2: widening a condition, and testing the old one further in, is told as two `if`s changing places
    # old                                 # new
    def handle(req):                      def handle(req):
        if req.method == 'POST':              if req.method in ('POST', 'PUT'):
            if req.user.is_admin:                 if req.user.is_admin:
                audit(req)                            if req.method == 'POST':
                save(req.body)                            audit(req)
                                                      save(req.body)

**Right:** the condition on line 2 changed, and an `if` was inserted around `audit(req)`. That's what it prints
without the `is_admin` line. Nothing moved, and NOTES.md says that statements which only gain a block around
them haven't.

**Seen:** seven rows. The untouched `is_admin` test is said to be moved and replaced, and `audit(req)` to be deleted.

    3-5  2-6  handle: moved `if req.user.is_admin:` from `if req.method == 'POST':` to function `handle`
    4    (2)  handle: deleted `audit(req)`
    3    2    handle: replaced `req.user.is_admin` with `req.method in ('POST', 'PUT')` in `if req.method in ('POST', 'PUT'):`
    2-5  3-6  handle: moved `if req.method == 'POST':` from function `handle` to `if req.method in ('POST', 'PUT'):`
    2    3    handle: replaced `req.method == 'POST'` with `req.user.is_admin` in `if req.user.is_admin:`
    (2)  4-5  handle: inserted `if req.method == 'POST':` and its body
    5    6    handle: moved `save(req.body)` from `if req.user.is_admin:` to `if req.user.is_admin:`, now after `if req.method == 'POST':`

The same two edits in lib2to3/pgen2/tokenize.py, from Python 3.8 to 3.11, give eleven rows, five of them moves.

### For the owner to decide
README.md or NOTES.md allows each of these, but they could hurt a user. All were seen.
1. **Copying a function hides an edit to the original.** Change `2` to `3` in pkg's `fee`, and add the old
   version in another file. The rows are "moved" and ``inserted function `fee` ``, and neither value is shown.
   The same goes for a method that's copied to a new class in one file.
2. **An unrelated rename outside the part takes over the part's.** pkg/t.py renames its function `run` to
   `start` and misses a call, and a/job.py renames a method likewise. `--only pkg` prints just a section for
   a/job.py, with "also in pkg/t.py". The warning that `run` is still on line 5 is lost, without `--only` too.
3. **`--only` doesn't list a rename that breaks the part.** If u.py renames `load`, and the part still imports
   it, nothing says so. With or without `--only`, nor does an import that was just changed to `load` get a warning.
4. **A function that moved to an outside file with a syntax error reads as deleted,** with exit code 1 and no
   warning. Syntax that's newer than the Python it was built with is enough.
5. **Files with one name in common are one moved file.** One Django app's deleted migration and another's new one
   both define just `Migration`, so `--only blog` shows the new one as edits to shop's.
6. **A rename in a sorted import list isn't one entry.** `from u import load, parse` to
   `from u import parse, read` gives a deletion and an insertion beside the rename.
7. **"No edits." can stand for files that weren't compared.** A part whose only changes are in a .pyi file, or
   behind a link to a subfolder, exits with 0. So do two folders with no Python file.
8. **The second of two changes in a long string isn't shown,** if it's more than about 70 bytes after the first.
   Nothing but the usual `…` says that there's more.
9. **Dropping one term of a sum and adding one at its end changes every term between.** `a + b + c + … + h` to
   `a + c + … + h + z` gives seven rows, and a sum of 300 terms gives 295.
10. **`--only` is as slow as the whole run.** `--only json` on the libraries of Python 3.8 and 3.10 took a minute
    and 1.6 GB. This is open question 1 in NOTES.md.
11. **`git difftool -d -x 'astdiff --only pkg'` doesn't start** with git 2.39, which takes all of that for the
    program's name. README.md speaks of `--only` there, but doesn't say that it takes a wrapper script.

## 2027-01-07, at da2e59f

Four more bugs, numbered on from the review above, whose two are still open. No run had a wrong exit code or a
failed check.

**Tried**
- Whole real files with known changes: 5,600 with renames (from one name to all of them), moves, copies and
  changed numbers, and 4,600 with a branch, a statement or a handler added, removed or edited. Renames alone,
  moves alone and single branches never took more than one row each.
- 4,937 pairs of real files from the libraries of Python 3.6 to 3.12, searched for rows that say nothing.
- 16,000 generated pairs of files and folders, made of few names and heavily rearranged.
- About 100 edits by hand, to f-strings, patterns, parameters, precedence, docstrings and renames across files.
- About 30 large inputs: regenerated tables, shuffled lists, long chains, long lines and thousands of renames.
- Pipes and /dev/null as files, closed streams, an empty or misleading environment, an ast.py in the current
  folder, and starting the program through a link.

### Bug 3: one line added inside nested `try`s is told as the two `try`s changing places
The old file is this without line 5:

    def sync(src, dst):
        try:
            lock(src)
            try:
                lock(src.parent)
                copy(src, dst, size=4096)
            finally:
                unlock(src)
        except OSError:
            pass

**Right:** one row, ``inserted `lock(src.parent)` ``, as it prints if the new line is `lock(dst)`. Nothing else changed.

**Seen:** nine rows. None says that the line was inserted, and the untouched `unlock(src)` and `except` are deleted.

    4-7  2-10  sync: moved `try:` from `try:` to function `sync`
    7    (2)   sync: deleted `unlock(src)` in the finally branch of `try:`
    (4)  3     sync: inserted `lock(src)`
    2-9  4-8   sync: moved `try:` from function `sync` to `try:`, now after `lock(src)`
    3    5     sync: replaced `src` with `src.parent` in `lock(src.parent)`
    8-9  (5)   sync: deleted `except OSError:` and its body
    5    6     sync: moved `copy(src, dst, size=4096)` from `try:` to `try:`, now after `lock(src.parent)`
    (3)  8     sync: inserted `unlock(src)` in the finally branch of `try:`
    (4)  9-10  sync: inserted `except OSError:` and its body

It's like bug 2, but takes no `if` and only one edit. It's rare in real code, but adding the statement on lines
51-55 of Python 3.10.13's test/test_resource.py to a copy without it gives ten rows.

### Bug 4: an unchanged data file of 460 KB makes one rename take 90 seconds and 12 GB
u.py goes from `def load(): return 1` to `def read(): return 1`. Both folders have the same data.py, which is
one long line, as `repr` writes it:

    rows = [{'id': i, 'flow': 'import' if i % 2 else 'export', 'tons': i} for i in range(10000)]
    open('data.py', 'w').write(f'TRADES = {rows!r}\n')

**Right:** a tenth of a second. It takes that if each record has its own line, or if u.py has an edit that isn't
a rename. README.md says that ten edited files among 2,000 take a second or two.

**Seen:** the right row, at a cost that grows with the square of the file's size. `--only u.py` doesn't help.

| Records | data.py | Time | Memory, with its Python process |
|-|-|-|-|
| 4,000 | 182 KB | 9 s | 2 GB |
| 8,000 | 366 KB | 56 s | 8 GB |
| 10,000 | 458 KB | 91 s | 12 GB |

### Bug 5: an `except` clause is "replaced" with itself, and the edit in it isn't shown
    # old                                 # new
    def read(path):                       def read(path):
        try:                                  try:
            data = load(path)                     data = load(path)
            return parse(data)                except OSError:
        except OSError:                           return None
            raise                             else:
                                                  return parse(data)

**Right:** the move, and ``replaced `raise` with `return None` ``, which it prints if `return parse(data)` stays
where it was. The heading didn't change, and NOTES.md allows a block to be replaced with itself only for a `try`.

**Seen:** no row shows that the error is now swallowed.

    5-6  4-5  read: replaced `except OSError:` with `except OSError:`, dropping 1 statement, adding 1 statement
    4    7    read: moved `return parse(data)` from `try:` to the else branch of `try:`

A bare `except:` needs no second edit. Adding `db.rollback()` above its `raise` gives just ``replaced `except:` with
`except:`, keeping 1 statement, adding 1 statement``, while under `except E:` it gives ``inserted `db.rollback()` ``.
Real code has both kinds: subprocess.py from Python 3.10 to 3.11, and pdb.py from 3.8 to 3.9.

### Bug 6: changing `except` to `except*` is counted as reformatting, and its row points to another line
Add a `*` to both clauses of this, and change nothing else:

    try:
        run()
    except ValueError:
        log()
    except KeyError:
        stop()

**Right:** the account points to lines 3 and 5, and counts no reformatting. No layout or comment changed, and
NOTES.md says that the count leaves out statements that have edits.

**Seen:** the only two lines that changed are the ones that are called layout.

    (1)  1    inserted `except*` in `try:`

    Only the layout or comments changed in 2 statements.

A new `except* KeyError:` clause is also quoted without its `*`.

### For the owner to decide
As above, the rules allow each of these, and all were seen.

12. **Swapped operands read as renames.** Turning `w - h` into `h - w`, and `w / h` into `h / w`, gives ``renamed `w`
    to `h` in 2 places``, ``but `w` is still on line 1``, and the reverse. A change of meaning looks like unfinished tidying.
13. **A guard can go without being named.** Removing `if u.active:` and the `if u.is_admin:` inside it, from around
    `wipe(db, u)`, names only the first, with "dropping 1 statement".
14. **Code that's taken out into a new function hides its small edits.** If `retries = 3` becomes `retries = 0` on
    the way, no row gives that as a change. Unchanged ones read as deleted, as the eleven lines of `USAGE` do in
    mimetypes.py from Python 3.7 to 3.8.
15. **Three kinds of broken rename get no warning:** a method that's renamed only at its `def`, while `self.run()`
    stays; a call that's missed in a file listed after "also in"; and `u.load()` in an unchanged file.
16. **"Still imported" can name a harmless import and hide the broken one.** After u.py renames `load`, it names
    a.py's `from json import load`, and not c.py's `from u import load`.
17. **Renaming a folder can cross its files.** If o/a/m.py becomes n/z/m.py and o/b/m.py becomes n/b/m.py, and each
    has just an edited `main`, each is compared with the other's old version. An edited file of only settings
    reads as deleted and added.
