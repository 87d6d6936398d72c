// Pairs the blocks that kept their heading and their place, however little else they have in
// common. A row quotes a block by its heading, so it would say that such a block was replaced with
// itself.
part of matcher

// What a row quotes of a block. That leaves out decorators, and the `except*` of a `try`.
fn Version.quoted_heading(self, block: Id) -> Heading {
  row = @tree.row(block)
  parts = @tree.heading_parts(block).filter(part => {
    row.kind != "Try" and @tree.row(part).field != "decorator_list"
  })

  (row.kind, row.value, parts.map(id => @shapes[id]))
}

// Returns such blocks in the account that the matching would now give.
fn Matcher.blocks_told_twice(self) -> List<(Id, Id)> {
  (old_version, new_version) = both(@versions)
  entries.derive(alignment.align(@versions, @matching)).filter_map(entry => {
    if entry.action is not :replaced(_, _, _) { return none }

    (before, after) = (entry.before.nodes[0], entry.after.nodes[0])
    is_same = old_version.tree.is_statement(before)
      and old_version.quoted_heading(before) == new_version.quoted_heading(after)
    if is_same { (before, after) } else { none }
  })
}

// Each round pairs at least one block, which may bring out more inside it.
fn Matcher.pair_unchanged_headings(edit self) {
  loop {
    pairs = @blocks_told_twice()
    if pairs.is_empty() { return }

    for (before, after) in pairs {
      @pair_nodes(before, after)
      @pair_descendants(before)
    }
  }
}
