# Notes

## Open questions
- **Is a docstring's indentation layout?** Formatters re-indent docstrings, and so does moving a
  function into a class, but Python's tree holds that white space as part of a value. Here it's
  layout: the trees leave out a docstring's margin, the spaces at the ends of its lines, and the
  blank space around it. White space in any other string is an edit.
- **Which of two neighbors moved, when they swap?** The trees can't say. The account moves as few
  nodes as it can, and on a tie it moves a function or class that's intact. So three functions that
  all move past one other statement are reported as that statement's move.

## Rules that must always hold
1. **No change is hidden.** Applying the listed edits to the old tree gives exactly the new tree.
2. **Nothing is counted twice.** Each node is matched at most once.
3. **Reformatting isn't an edit.** Files that differ only in layout and comments have no edits.
4. **A function that I moved intact is reported as a move,** and not as a deletion and an insertion.
5. **A rename is one entry,** however often the name is used.
6. **I can follow the account down the file.** It's in source order, and each entry points to lines
   in both versions.
