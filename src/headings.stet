// Pairs blocks by their headings, where what's inside them would mislead. Many blocks share a
// heading, so each case takes another sign too. Here they are, in the order that they come up.
//
// The block                                  Its other sign          Found by
// 1. is around a chain that grew or shrank   that chain              pair_blocks_around_chains
// 2. lost or gained an intact definition     its siblings            pair_blocks_around_intact
// 3. is less like itself than an inner one   its parent              is_block_in_place
// 4. is a `try` that was much rewritten      siblings, and a child   pair_try_in_place
// 5. would read as replaced with itself      the finished account    pair_leftover_blocks
part of matcher

fn Matcher.have_same_heading(self, before: Id, after: Id, detail: Detail = :any_field) -> Bool {
  @versions.before.heading(before, detail) == @versions.after.heading(after, detail)
}

fn is_try(tree: Tree, id: Id) -> Bool { tree.row(id).kind == "Try" }

// Case 1. A branch that came or went can make a block less like its old self than like the one
// inside it. So this pairs the blocks around two chains, as far out as they have the same headings.
fn Matcher.pair_blocks_around_chains(edit self, old_head: Id, new_head: Id) {
  old_tree = @versions.before.tree
  new_tree = @versions.after.tree
  var before = old_tree.parent(old_head), after = new_tree.parent(new_head)
  while @matching.are_free(before, after) and @have_same_heading(before, after) {
    @pair(before, after)
    before = old_tree.parent(old_tree.chain_head(before))
    after = new_tree.parent(new_tree.chain_head(after))
  }
}

// Case 2. If blocks were paired by what's in them, one would follow a function that moved out of
// it. So this pairs the blocks around intact definitions by their headings and places.
fn Matcher.pair_blocks_around_intact(edit self) {
  for before in 0..@versions.before.tree.size() {
    after = @matching.in_after[before] else continue
    if @versions.are_identical(before, after) { continue }

    for gap in @gaps(@family(before, after)) { @pair_gap_around_intact(gap) }
  }
}

// Blocks that have one heading are paired in order, unless some of them came or went.
fn Matcher.pair_gap_around_intact(edit self, gap: Gap) {
  new_blocks = blocks_by_heading(@versions.after, gap.after)
  for heading, blocks in blocks_by_heading(@versions.before, gap.before) {
    others = new_blocks.get(heading) else continue
    has_intact = blocks.any(id => @reserved_before[id..@versions.before.tree.end(id)].has(true))
      or others.any(id => @reserved_after[id..@versions.after.tree.end(id)].has(true))
    if not has_intact or blocks.size != others.size { continue }
    for at, block in blocks { @pair(block, others[at]) }
  }
}

fn blocks_by_heading(version: Version, ids: [Id]) -> Map<Heading, List<Id>> {
  ids.filter(id => version.tree.is_block(id)).group_by(id => version.heading(id))
}

// Case 3. A block that grew may be less like its old self than one inside it is. Its heading and
// its parent tell them apart, unless it's a `try`, whose heading says nothing.
fn Matcher.is_block_in_place(self, before: Id, after: Id) -> Bool {
  old_tree = @versions.before.tree
  old_tree.is_block(before)
    and not is_try(old_tree, before)
    and @matching.in_after[old_tree.parent(before)] == @versions.after.tree.parent(after)
    and @have_same_heading(before, after)
}

// Case 4. A `try` that's left in another's place is the same one if they have a statement or a
// clause in common, however much else came or went.
fn Matcher.pair_try_in_place(edit self, gap: Gap) {
  ([before], [after]) = (gap.before[..], gap.after[..]) else return
  if not is_try(@versions.before.tree, before) or not is_try(@versions.after.tree, after) { return }

  family = @family(before, after)
  old_keys = Set.of(@versions.before.keys(family.before))
  if @versions.after.keys(family.after).any(key => old_keys.has(key)) { @pair(before, after) }
}

// Case 5. A row quotes a block by its heading, so it mustn't tell of two blocks that read the same
// as one going and one coming. This pairs those, however little else they have in common. Each
// round pairs at least one, which may bring out more inside it.
fn Matcher.pair_leftover_blocks(edit self) {
  loop {
    aligned = alignment.align(@versions, @matching)
    pairs = @blocks_around_same_code(aligned) + @self_replacements(aligned)
    if pairs.is_empty() { return }

    for (before, after) in pairs {
      @pair_nodes(before, after)
      @pair_descendants(before)
    }
  }
}

// Returns the blocks that read the same and are around the same code, though others came or went
// outside them.
fn Matcher.blocks_around_same_code(self, aligned: Alignment) -> List<(Id, Id)> {
  new_blocks = blocks_by_kept(aligned.after)
  var pairs = List<(Id, Id)>()
  for kept, olds in blocks_by_kept(aligned.before) {
    news = new_blocks.get(kept.map(id => aligned.before.partner(id))) else continue
    old_headings = olds.map(id => @versions.before.heading(id, :quoted))
    for (i, j) in same_items(old_headings, news.map(id => @versions.after.heading(id, :quoted))) {
      pairs.push((olds[i], news[j]))
    }
  }

  pairs
}

// Groups the unmatched blocks, outermost first, by the nodes that stay in them.
fn blocks_by_kept(side: Side) -> Map<List<Id>, List<Id>> {
  var blocks = Map<List<Id>, List<Id>>()
  for id, partner in side.partners {
    if partner is not none or not side.tree.is_block(id) { continue }
    kept = side.kept_in(id)
    if not kept.is_empty() { blocks.get_or_insert(kept, []).push(id) }
  }

  blocks
}

// Returns the blocks that an alignment would replace with one that reads the same.
fn Matcher.self_replacements(self, aligned: Alignment) -> List<(Id, Id)> {
  entries.derive(aligned).filter_map(entry => {
    if entry.action is not :replaced(_, _, _) { return none }

    (before, after) = (entry.before.nodes[0], entry.after.nodes[0])
    is_same =
      @versions.before.tree.is_statement(before) and @have_same_heading(before, after, :quoted)
    if is_same { (before, after) } else { none }
  })
}
