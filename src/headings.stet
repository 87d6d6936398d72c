// Pairs the blocks that kept their heading and their place, however little else they have in
// common. A row quotes a block by its heading, so it would say that such a block was replaced with
// itself.
part of matcher

// Returns such blocks among the replacements that an alignment gives.
fn Matcher.self_replacements(self, aligned: Alignment) -> List<(Id, Id)> {
  entries.derive(aligned).filter_map(entry => {
    if entry.action is not :replaced(_, _, _) { return none }

    (before, after) = (entry.before.nodes[0], entry.after.nodes[0])
    is_same = @versions.before.tree.is_statement(before)
      and @versions.before.heading(before, :quoted) == @versions.after.heading(after, :quoted)
    if is_same { (before, after) } else { none }
  })
}

// Groups the unmatched blocks, outermost first, by the nodes that stay in them.
fn blocks_by_kept(side: Side) -> Map<List<Id>, List<Id>> {
  var blocks = Map<List<Id>, List<Id>>()
  for id, partner in side.partners {
    if partner is not none or not side.tree.is_block(id) { continue }
    kept = side.kept_in(id)
    if not kept.is_empty() { blocks.get_or_insert(kept, []).push(id) }
  }

  blocks
}

// Returns such blocks around the same code, though others came or went outside them.
fn Matcher.blocks_around_same_code(self, aligned: Alignment) -> List<(Id, Id)> {
  new_blocks = blocks_by_kept(aligned.after)
  var pairs = List<(Id, Id)>()
  for kept, olds in blocks_by_kept(aligned.before) {
    news = new_blocks.get(kept.map(id => aligned.before.partner(id))) else continue
    old_headings = olds.map(id => @versions.before.heading(id, :quoted))
    for (i, j) in same_items(old_headings, news.map(id => @versions.after.heading(id, :quoted))) {
      pairs.push((olds[i], news[j]))
    }
  }

  pairs
}

// Each round pairs at least one block, which may bring out more inside it.
fn Matcher.pair_unchanged_headings(edit self) {
  loop {
    aligned = alignment.align(@versions, @matching)
    pairs = @blocks_around_same_code(aligned) + @self_replacements(aligned)
    if pairs.is_empty() { return }

    for (before, after) in pairs {
      @pair_nodes(before, after)
      @pair_descendants(before)
    }
  }
}
