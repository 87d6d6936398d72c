# Notes

## Open questions
1. **Should a docstring with a `\n` escape, or a backslash at the end of a line, still count as
   reformatted when it's indented anew?** Today that's an edit, since `help()` then shows other text.
   Taking the margin from the source would end that, but two spellings of one string could then differ.
2. **Must rule 7 hold beside any number of other edits?** With two or more in its function, and a copy
   of the chain next to it, one new branch reads as a chain inserted and a chain deleted. That's true
   but longer. A search that allows more edits would be slower.
3. **Should functions always be what moved?** When several pass one other statement, that statement is
   reported as moved, in one entry. Naming the functions would take an entry for each.
4. **Should the blank space around a docstring's text be layout?** It is today, so a change of just that
   space gives "No edits.", even where a program reads the docstring as data.

## Rules that must always hold
1. **No change is hidden.** Applying the listed edits to the old tree gives exactly the new tree. So
   turning an `elif` into a separate `if` is an edit, and an `else` that holds only an `if` is the same
   as an `elif`. Each entry's words and lines tell all that its edits do.
2. **Nothing is counted twice.** Each node is matched at most once.
3. **Reformatting isn't an edit.** Files that differ only in layout and comments have no edits.
4. **A function that I moved intact is reported as a move,** and not as a deletion and an insertion.
5. **A rename is one entry,** however often the name is used.
6. **I can follow the account down the file.** It's in source order, and each entry points to lines
   in both versions.
7. **Adding or removing one branch gives one entry,** however long its chain is and however alike the
   branches are.

## Other rules that a user would notice
- How a literal is spelled is layout: its quotes, a `u` prefix, adjacent strings, `0x10` for `16`.
- A docstring's indentation is layout: its margin, the spaces at the ends of its lines, and the blank
  space around it. White space in any other string is an edit.
- When neighbors swap, the fewest move, and on a tie it's a function or class that's intact. So three
  functions that all move past one other statement are reported as that statement's move.
- A file is read as Python would read it, in the encoding that it declares. One that Python can't
  parse, even because it's nested too deeply, is refused.
- Code is quoted as `ast.unparse` writes it, and cut off after 72 bytes. A block is quoted by its
  heading. Two long values are quoted from where they start to differ. Where long code is replaced,
  the largest part that both versions have is written as `…`.
- A rename is the same change of name in two or more places anywhere in the file, or any change of a
  function's or class's name. It goes by spelling, and doesn't resolve scopes. It's listed at its first
  place, with at most ten ranges of lines for each version. A module's dotted path is one name.
- A rename points to the first place where the old name is left, within the function or class that
  holds all its places. Attributes, keyword arguments, modules after `from` and variables are looked
  at separately. A place whose name was changed to the old one doesn't count.
- Statements that only gain or lose a block around them haven't moved. A function or class has, and so
  has code that enters or leaves the block's `elif`, `else`, `except`, `finally` or `case`.
- One block replaces another only if they're around the same statements. Otherwise one is deleted and
  the other inserted, and each says what it's around.
- A `try` that's alone in another's place is the same one if an unchanged statement or clause is directly
  in both. Otherwise one that was much rewritten can read ``replaced `try:` with `try:` ``.
- The name in `except … as`, `global` or `nonlocal`, or one in a pattern, has the first line of that clause,
  statement or pattern. An imported name's alias has that name's line.
- Code at the top of a definition would follow its `def` or `class` line, and not its decorators. Code at
  the top of an `else` or a `finally` would follow the last line of the block above.
- A statement or expression that turns up in an unrelated place is a deletion and an insertion if it's
  small or has copies. A function or class is a move.
- Four or more neighbors that were inserted or deleted together are one entry, and so are two or more
  that moved together. Functions, classes and branches always have their own.
- The count of reformatted statements takes an unchanged function or class as one statement. It leaves
  out statements that have edits, and comments and blank lines between the statements that it counts.
- A branch is an `if` or `elif` with its own body, and its lines stop before the next `elif` or `else`.
  One that came or went is ``inserted `elif …:` and its body``, or `deleted`, with the line that it would
  follow in the other version. Edits in the other branches and in the `else` are reported where they are.
- A branch that came or went is found without guessing if at most one other statement or heading
  changed in its function, besides renames to new names. With more edits, branches are paired by their
  likeness, so a copy of the chain can make for a longer account.
- For a chain's first branch, the entry ends with `, at the head of the chain`. That its neighbor's
  `if` becomes `elif`, or the reverse, is neither an entry nor reformatting.
- An intact branch that changes its place in the chain is one move. It names the branch that it's now
  after, or before if it's now the first.
- A branch that came, went or moved in its chain is quoted as an `elif`, even if it's written as an `if`
  inside an `else`.
- A branch that was both moved and edited is recognized by its condition, or by a statement that isn't
  small. Otherwise it's a deletion and an insertion, and so is a branch in an unrelated one's place,
  unless they're both the last and have no `else`, which is a replacement.
- An `else` whose statements gain a condition has an `elif` inserted around them.
- A chain that came, went or moved as a whole is one statement.
