// Pairs the code that can be recognized wherever it is, because each version has it just once.
part of matcher

// An identical subtree is surer than a name. Branches come last, since pairing one also pairs the
// rest of its chain by likeness.
fn Matcher.pair_unique_code(edit self) {
  @pair_unique_subtrees()
  @pair_namesakes()
  @pair_unique_branches()
}

fn unique_subtrees(version: Version) -> Map<Shape, Id> {
  tree = version.tree
  unique_by(tree.ids(), id => if is_distinctive(tree, id) { version.shape(id) } else { none })
}

// Pairs the subtrees that occur once in each tree, outermost first.
fn Matcher.pair_unique_subtrees(edit self) {
  olds = unique_subtrees(@versions.before)
  news = unique_subtrees(@versions.after)
  for (before, after) in same_keys(olds, news) { @pair(before, after) }
}

// Pairs the definitions that have the same name in the same scope, however much they've changed.
fn Matcher.pair_namesakes(edit self) {
  var namesakes = Namesakes(@versions, @matching)
  while namesakes.next_pair(@matching) is some((before, after)) { @pair(before, after) }
}

// Maps each condition and body that just one distinctive branch has to that branch.
fn unique_branches(version: Version) -> Map<List<Shape>, Id> {
  tree = version.tree
  unique_by(tree.ids(), id => {
    is_wanted = tree.is_branch(id) and tree.branch_end(id) - id >= min_statement_size
    if is_wanted { version.branch_shapes(id) } else { none }
  })
}

// Pairs the intact branches that occur once in each tree, and then the rest of their chains.
fn Matcher.pair_unique_branches(edit self) {
  olds = unique_branches(@versions.before)
  news = unique_branches(@versions.after)
  for (before, after) in same_keys(olds, news) {
    if @is_either_in_chain(before, after) { @pair_nodes(before, after) }
  }

  for before in 1..@versions.before.tree.size() {
    if @versions.before.tree.is_branch(before) and @matching.in_after[before] is some(after) {
      _ = @pair_chains(before, after)
    }
  }
}
