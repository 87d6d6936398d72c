// Pairs the branches of `if` chains. A branch's subtree has all the later branches in it, so
// subtrees that are alike say little about which branch is which.
part of matcher

fn Matcher.is_either_in_chain(self, before: Id, after: Id) -> Bool {
  @versions.before.tree.is_in_chain(before) or @versions.after.tree.is_in_chain(after)
}

// With nothing after them, two branches are like any other two statements.
fn Matcher.are_last_branches(self, before: Id, after: Id) -> Bool {
  @versions.before.tree.else_part(before).is_empty()
    and @versions.after.tree.else_part(after).is_empty()
}

// Whether a branch is unmatched, or matched within the other tree's chain that has this head.
fn could_be_in(other: Tree, head: Id, partner: Id?) -> Bool {
  if partner is some(id) { other.chain_head(id) == head } else { true }
}

// Pairs the branches of the chains that these two are in, and returns whether they have a pair.
fn Matcher.pair_chains(edit self, before: Id, after: Id) -> Bool {
  is_reserved = @reserved_before[before] or @reserved_after[after]
  if is_reserved or not @is_either_in_chain(before, after) { return false }

  old_head = @versions.before.tree.chain_head(before)
  new_head = @versions.after.tree.chain_head(after)
  if @compared_chains.get((old_head, new_head)) is some(has_pair) { return has_pair }

  chains = Family {
    before: @versions.before.tree.chain(old_head)
      .filter(id => could_be_in(@versions.after.tree, new_head, @matching.in_after[id])),
    after: @versions.after.tree.chain(new_head)
      .filter(id => could_be_in(@versions.before.tree, old_head, @matching.in_before[id])),
  }

  @pair_intact_branches(chains)
  @pair_separated_branch(old_head, new_head, @unmatched(chains))
  @pair_edited_branches(chains)
  has_pair = chains.before.any(id => @matching.in_after[id] is not none)
  @compared_chains[(old_head, new_head)] = has_pair
  if has_pair and chains.before.size != chains.after.size {
    @pair_blocks_around_chains(old_head, new_head)
  }

  has_pair
}

fn Matcher.pair_intact_branches(edit self, chains: Family) {
  old_parts = chains.before.map(id => @versions.before.branch_shapes(id))
  new_parts = chains.after.map(id => @versions.after.branch_shapes(id))
  for (i, j) in same_items(old_parts, new_parts) { @pair_nodes(chains.before[i], chains.after[j]) }

  // What's left of them changed places.
  free = @unmatched(chains)
  new_copies = free.after.group_by(id => @versions.after.branch_shapes(id))
  for parts, copies in free.before.group_by(id => @versions.before.branch_shapes(id)) {
    others = new_copies.get(parts) else continue
    for at in 0..min(copies.size, others.size) { @pair_nodes(copies[at], others[at]) }
  }
}

// Pairs an `elif` with the `if` that follows the other version's chain, however small they are.
fn Matcher.pair_separated_branch(edit self, old_head: Id, new_head: Id, free: Family) {
  if free.before.last() is some(before)
      and @versions.after.tree.sibling_after(new_head) is some(after)
      and @versions.are_identical(before, after) {
    @pair_nodes(before, after)
  }

  if free.after.last() is some(after)
      and @versions.before.tree.sibling_after(old_head) is some(before)
      and @versions.are_identical(before, after) {
    @pair_nodes(before, after)
  }
}

fn Matcher.pair_edited_branches(edit self, chains: Family) {
  free = @unmatched(chains)
  if free.before is [before] and free.after is [after] and @are_last_branches(before, after) {
    return
  }

  candidates = @candidates(free.before, free.after, :branch)

  // A chain's branches tend to be alike, so those that kept their condition or body come first, and
  // as many of them as can stay in order.
  known =
    candidates.filter(pair => @has_same_condition(pair) or @has_same_body(pair.before, pair.after))
  @pair_in_place(chains, known.map(pair => Candidate { ..pair, score: pair.score + 1.0 }))

  // It takes more than likeness to show that one was both edited and moved.
  moved =
    candidates.filter(pair => @has_same_condition(pair) or @shares_code(pair.before, pair.after))
  for pair in moved.sorted_by(pair => -pair.score) { @pair_nodes(pair.before, pair.after) }

  @pair_in_place(chains, candidates)

  // One branch in another's place was rewritten, if any part of it can be recognized.
  for gap in @gaps(chains, :branch) {
    if gap.before is [before] and gap.after is [after] and @has_like_part(before, after) {
      @pair_nodes(before, after)
    }
  }
}

// Makes the best set of pairs that takes no more moves. For that, a pair that's made already scores
// more than all the candidates together.
fn Matcher.pair_in_place(edit self, chains: Family, candidates: [Candidate]) {
  score = 2.0 * F64(chains.before.size)
  var pairs = candidates.filter(pair => @matching.are_free(pair.before, pair.after))
  for before in chains.before {
    if @matching.in_after[before] is some(after) {
      pairs.push(Candidate { before, after, likeness: 1.0, score })
    }
  }

  pairs.sort_by(pair => (pair.before, -pair.after))
  for pair in best_in_order(pairs) { @pair_nodes(pair.before, pair.after) }
}

fn Matcher.has_same_condition(self, pair: Candidate) -> Bool {
  @versions.are_identical(pair.before + 1, pair.after + 1)
}

fn Matcher.has_same_body(self, before: Id, after: Id) -> Bool {
  @versions.before.branch_shapes(before)[1..] == @versions.after.branch_shapes(after)[1..]
}

// Whether anything in one branch is matched with something in the other.
fn Matcher.shares_code(self, before: Id, after: Id) -> Bool {
  end = @versions.after.tree.branch_end(after)
  @matching.in_after[before..@versions.before.tree.branch_end(before)].any(
    partner => partner is some(id) and after < id < end
  )
}

fn Matcher.has_like_part(self, before: Id, after: Id) -> Bool {
  @shares_code(before, after)
    or not @candidates(@versions.before.tree.own_part(before), @versions.after.tree.own_part(after))
      .is_empty()
}

// If branches came or went at the end of a chain, its `else` has another parent. This pairs the
// statements in it, once it's given the old chain's last matched branch and that one's partner.
fn Matcher.pair_else_blocks(edit self, before: Id, after: Id) {
  old_tree = @versions.before.tree
  new_tree = @versions.after.tree
  if old_tree.next_branch(before) is some(next) and @matching.in_after[next] is not none { return }

  old_rest = old_tree.chain(before)
  new_rest = new_tree.chain(after)
  old_head = old_tree.chain_head(before)
  is_chain_end = old_rest[1..].all(id => @matching.in_after[id] is none)
    and new_rest.all(id => could_be_in(old_tree, old_head, @matching.in_before[id]))
  if not is_chain_end or (old_rest.size == 1 and new_rest.size == 1) { return }

  blocks = Family {
    before: old_tree.else_part(old_rest[old_rest.size - 1]),
    after: new_tree.else_part(new_rest[new_rest.size - 1]),
  }

  if blocks.before.is_empty() or blocks.after.is_empty() { return }
  @pair_identical_children(blocks)

  // What was in the `else` may be in a new branch, and a branch may now have a statement beside it.
  for gap in @gaps(Family {
    before: old_tree.else_part(before),
    after: new_tree.else_part(after),
  }) {
    @pair_wrapped_copies(gap)
    for pair in @candidates(gap.before, gap.after) {
      if old_tree.is_branch(pair.before) and @has_same_condition(pair) {
        @pair(pair.before, pair.after)
        return
      }
    }
  }

  @pair_children(blocks)
}
