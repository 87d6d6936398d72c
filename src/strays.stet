// Pairs the nodes that changed parents or places, and that weren't both unique and identical: small
// ones, edited ones and ones that have copies.
part of matcher

// How alike two nodes have to be if they have different parents, or are in different gaps.
const min_nested_likeness = 0.6
const min_moved_likeness = 0.7

// Returns all that can be reached from these unmatched nodes through other unmatched ones.
pub fn free_nodes(tree: Tree, partners: [Id?], tops: [Id]) -> List<Id> {
  var nodes = List<Id>()
  for top in tops {
    var id = top
    while id < tree.end(top) {
      if partners[id] is none { nodes.push(id) }
      id = if partners[id] is none { id + 1 } else { tree.end(id) }
    }
  }

  nodes
}

// Pairs a child with its only copy further down in the gap, as when `f(x)` becomes `g(f(x))`. This
// has to come before the two calls are taken for each other.
fn Matcher.pair_wrapped_copies(edit self, gap: Gap) {
  old_nodes = free_nodes(@versions.before.tree, @matching.in_after, gap.before)
  new_nodes = free_nodes(@versions.after.tree, @matching.in_before, gap.after)
  old_copies = unique_by(old_nodes, id => some(@versions.before.shape(id)))
  new_copies = unique_by(new_nodes, id => some(@versions.after.shape(id)))
  old_tops = Set.of(gap.before)
  new_tops = Set.of(gap.after)
  for (before, after) in same_keys(old_copies, new_copies) {
    is_leaf = @versions.before.tree.subtree_size(before) == 1
    if not is_leaf and (old_tops.has(before) or new_tops.has(after)) { @pair(before, after) }
  }
}

// Pairs statements and large expressions at any depth in a gap, as when a block was put in a `try`
// and also edited.
fn Matcher.pair_nested(edit self, gap: Gap) {
  old_nodes = free_nodes(@versions.before.tree, @matching.in_after, gap.before).filter(id => {
    @versions.before.tree.is_statement(id) or is_distinctive(@versions.before.tree, id)
  })

  new_nodes = free_nodes(@versions.after.tree, @matching.in_before, gap.after).filter(id => {
    @versions.after.tree.is_statement(id) or is_distinctive(@versions.after.tree, id)
  })

  // Two unrelated functions may well both end with `return result`.
  old_scope = @versions.before.tree.enclosing_definition(gap.before[0])
  new_scope = @versions.after.tree.enclosing_definition(gap.after[0])
  @pair_in_order(@candidates(old_nodes, new_nodes).filter(candidate => {
    is_in_scope = @versions.before.tree.enclosing_definition(candidate.before) == old_scope
      or @versions.after.tree.enclosing_definition(candidate.after) == new_scope
    is_in_scope and candidate.likeness >= min_nested_likeness
  }))
}

// Pairs nodes that are much alike, in any order.
fn Matcher.pair_moved(edit self, old_nodes: [Id], new_nodes: [Id]) {
  candidates = @candidates(
    old_nodes.filter(id => is_distinctive(@versions.before.tree, id)),
    new_nodes.filter(id => is_distinctive(@versions.after.tree, id)),
  )

  @pair_best_first(candidates.filter(candidate => candidate.likeness >= min_moved_likeness))
}

fn free_definitions(tree: Tree, partners: [Id?]) -> List<Id> {
  var definitions = List<Id>()
  for id, partner in partners {
    if partner is none and tree.category(id) == :definition { definitions.push(id) }
  }

  definitions
}

// Intact ones come first, so that none is taken for an edited version of another.
fn Matcher.pair_stray_definitions(edit self) {
  @pair_intact_definitions()
  @pair_descendants()
  @pair_edited_definitions()
  @pair_descendants()
}

// Pairs the intact definitions that are left, from the largest down so that none is taken apart.
fn Matcher.pair_intact_definitions(edit self) {
  @reserved_before.fill(false)
  @reserved_after.fill(false)

  var waiting = Map<Shape, Deque<Id>>()
  for id in free_definitions(@versions.after.tree, @matching.in_before) {
    waiting.get_or_insert(@versions.after.shape(id), Deque()).push_back(id)
  }

  definitions = free_definitions(@versions.before.tree, @matching.in_after)
  for before in definitions.sorted_by(id => -@versions.before.tree.subtree_size(id)) {
    edit copies = waiting.get(@versions.before.shape(before)) else continue
    while @matching.in_after[before] is none and copies.pop_front() is some(after) {
      @pair(before, after)
    }
  }
}

fn Matcher.pair_edited_definitions(edit self) {
  @pair_moved(
    free_definitions(@versions.before.tree, @matching.in_after),
    free_definitions(@versions.after.tree, @matching.in_before),
  )
}

// Marks each definition that has a copy in the other tree, and all that's inside it.
fn intact_nodes(version: Version, other: Version) -> List<Bool> {
  tree = version.tree
  others = Set.of(other.shapes_in(root))
  var marks = List.filled(tree.size(), false)
  for id in 1..tree.size() {
    marks[id] =
      marks[tree.parent(id)] or (tree.category(id) == :definition and others.has(version.shape(id)))
  }

  marks
}
