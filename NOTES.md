# Notes

## Rules that must always hold
1. **No change is hidden.** Applying the listed edits to the old tree gives exactly the new tree. So
   turning an `elif` into a separate `if` is an edit, and an `else` that holds only an `if` is the same
   as an `elif`. Each entry's words and lines tell all that its edits do. The same goes for all the
   trees of two folders together, and with `--only`, for those of the part.
2. **Nothing is counted twice.** Each node is matched at most once.
3. **Reformatting isn't an edit.** Files that differ only in layout and comments have no edits.
4. **A function that I moved intact is reported as a move,** and not as a deletion and an insertion.
   Between files, that's one that went from the top level to the top level, even into or out of the part.
   The limit is two files that each have just one top-level function of that name, both before and after.
   It doesn't move between those two, intact or edited, even if they traded texts. The same goes for a class.
5. **A rename is one entry,** however often the name is used. In a folder that's one for each file, or one
   for them all if a function, a class or a top-level variable was renamed where it's defined.
6. **I can follow the account down the file.** It's in source order, and each entry points to lines
   in both versions.
7. **Adding or removing one branch gives one entry,** however long its chain is and however alike the
   branches are. It's found without guessing if at most one other statement or heading changed in its
   function, besides renames to new names. The limit is more edits than that, with a copy of the chain next
   to it. One new branch can then read as a chain inserted and a chain deleted, which is true but longer.
8. **No file slips through.** Each compared file that came, went or has another tree is named in what's
   printed, and the exit code is 0 only if there's none. With `--only`, that's each such file in the part.
9. **A part that takes in every file gives the same answer as no `--only` at all.**
10. **A typing slip never passes for "No edits."** A PATH that takes in no compared file is named, nothing
    else is printed, and the exit code is 2, whatever the other PATHs take in. `.` is never a slip.
11. **No row says that a block was replaced by one with the same heading.** It's the same block or clause,
    and the edits inside it are listed.
12. **Every block that came or went around kept code is named.** Each has its own row, outermost first, even
    inside a block that was replaced. Kept code is code that didn't move. So when blocks go from around a
    function, or from around code in an `else`, the outermost is deleted with its body, the move names the
    innermost, and any between them isn't named.
13. **Adding or removing just one statement gives one row,** whatever it resembles nearby. Such a statement,
    even a block around others, is found without guessing if nothing else changed in its function, unless
    that would hide an intact function's move. Of several in a row that are the same, it's the last. An
    `elif` goes by rule 7. The limit is one that goes above a docstring, or leaves a string at the top as the
    docstring. That string's margin then starts or stops being data, and rule 1 gives it a row if it has any.

## Other rules that a user would notice

### Reading and layout
- A file is read as Python would read it, in the encoding that it declares. One that Python can't
  parse, even because it's nested too deeply, is refused.
- How a literal is spelled is layout: its quotes, a `u` prefix, adjacent strings, `0x10` for `16`.
- A docstring's indentation is layout, even where a program reads it as data. That's its margin, the spaces at
  the ends of its lines, and the blank space around it. But indenting it anew is an edit if it has a `\n`
  escape, or a backslash at the end of a line, since `help()` then shows other text. White space in any other
  string is an edit.
- The count of reformatted statements takes an unchanged function or class as one statement. It leaves
  out statements that have edits, and comments and blank lines between the statements that it counts.

### Rows
- Code is quoted as `ast.unparse` writes it, and cut off after 72 bytes. A block is quoted by its
  heading. Two long values are quoted from where they start to differ. Where long code is replaced,
  the largest part that both versions have is written as `…`, unless the two would then read the same.
- The name in `except … as`, `global` or `nonlocal`, or one in a pattern, has the first line of that clause,
  statement or pattern. An imported name's alias has that name's line.
- Code at the top of a definition would follow its `def` or `class` line, and not its decorators. Code at
  the top of an `else` or a `finally` would follow the last line of the block above.
- Four or more neighbors that were inserted or deleted together are one entry, and so are two or more
  that moved together. Functions, classes and branches always have their own.

### Moves and blocks
- When neighbors swap, the fewest move, and on a tie it's a function or class that's intact. So several
  functions that all move past one other statement are reported as that statement's move, in one entry.
- A statement or expression that turns up in an unrelated place is a deletion and an insertion if it's
  small or has copies. A function or class is a move.
- Statements that only gain or lose a block around them haven't moved. A function or class has, and so
  has code that enters or leaves the block's `elif`, `else`, `except`, `finally` or `case`. But an `else`
  whose statements gain a condition has an `elif` inserted around them.
- One block replaces another only if they're around the same statements. Otherwise one is deleted and
  the other inserted, and each says what it's around. An inner block only replaces another if the blocks
  around them did too.
- A statement that came or went with a block is counted once, as added or dropped, in the row of the nearest
  block around it that has one. A block with its own row isn't counted in another.
- A `try` that's alone in another's place is the same one, however much it was rewritten. If its neighbors
  changed too, a much rewritten one can read as deleted and inserted.

### Chains of `if` and `elif`
- A branch is an `if` or `elif` with its own body, and its lines stop before the next `elif` or `else`.
  One that came or went is ``inserted `elif …:` and its body``, or `deleted`, and edits in the rest of the
  chain are reported where they are. A chain that came, went or moved as a whole is one statement.
- For a chain's first branch, the entry ends with `, at the head of the chain`. That its neighbor's
  `if` becomes `elif`, or the reverse, is neither an entry nor reformatting.
- An intact branch that changes its place in the chain is one move. It names the branch that it's now
  after, or before if it's now the first.
- A branch that came, went or moved in its chain is quoted as an `elif`, even if it's written as an `if`
  inside an `else`.
- A branch that was both moved and edited is recognized by its condition, or by a statement that isn't
  small. Otherwise it's a deletion and an insertion, and so is a branch in an unrelated one's place,
  unless they're both the last and have no `else`, which is a replacement.

### Renames
- A rename is the same change of name in two or more places anywhere in the file, or any change of a
  function's or class's name. In folders, so is a top-level variable's change in just one place, if another
  file has the same change or still imports the old name. A module's dotted path is one name.
- For a rename, the top level is all that's outside functions and classes, and a variable is defined where
  `=` or an annotation has it as a target.
- A rename is listed at its first place, with at most ten ranges of lines for each version. One in several files
  is listed in the first that renames a function, a class or a top-level variable where it's defined. Its count
  of places, its scope and "is still on line" are then about that file alone.
- "Is still on line" is the first place where the old name is left, within the function or class that
  holds all the rename's places. Attributes, keyword arguments, modules after `from` and variables are looked
  at separately.
- "Still imported" is the first `from` import, by path and line, that asks for a renamed top-level name,
  from any module. A name after `as` doesn't count, and nor does a file that can't be parsed or was left out.
- A place whose name was changed to the old one gets neither of those warnings.

### In folders
- Sections are in the byte order of their paths. A file whose only entries are in other files' sections has no
  section, unless it came, went or moved.
- A deleted and an added file are one moved file if their trees are equal and not empty. Of those left, they
  are if more than half of each one's top-level function and class names are in the other. A name that's
  defined twice counts once. Of several that qualify it's the first by path, even if a later one shares more.
  Any other is compared with an empty file.
- A function or class moves between files only from the top level to the top level, and not from or to a class
  or an `if`. One has left if its file's top level has fewer copies of it than before. Intact ones are paired
  first, in path order. An edited one is paired if just one of its kind and name left, and just one arrived. One
  that could also have been renamed or nested in its own file goes with whichever is more like it.
- A function that arrives intact is a move even if it leaves a namesake behind, so a stub of the same name reads
  as inserted. If it was also edited, the namesake is taken for its new version.
- In a rename's list of old lines, each range in another file starts with its path, and comes after the file's
  own. A moved file goes by its old path among old lines and after `from`, and otherwise by its new one.
- A file that can't be parsed is trouble even if it only moved. A broken link or a pipe whose name ends in `.py`
  can't be read. A subfolder that can't be listed leaves out all that's in it on either side, and is trouble too.
  With `--only`, it's trouble even if a PATH only leads into it.
- With trouble and no section, only the count of reformatted statements is printed, if there are any.

### With `--only`
- A row is listed if it points to code in the part, and it stays in the section where the whole account has it.
  A file, function or class that moved in or out counts as the part's in both versions, so its edits are listed
  and its reformatted statements are counted.
- A rename says "also in" only for the files that have a place in the part. "Still imported" may name any file.
- Only a leading `./` and a trailing `/` are dropped from a PATH. So an empty or absolute one takes in no file,
  and nor does one with `..` or `//` inside it.
