// Works down from the nodes that are paired, and pairs what's left inside them.
part of matcher

// The children of a node in each tree, in order.
data Family { before: List<Id>, after: List<Id> }

// A node comes before its descendants, so this also visits the pairs that it makes.
fn Matcher.pair_descendants(edit self, top: Id = root) {
  for before in top..@versions.before.tree.end(top) {
    after = @matching.in_after[before] else continue
    if @versions.are_identical(before, after) { continue }

    if @versions.before.tree.is_branch(before) { @pair_else_blocks(before, after) }
    @pair_children(@family(before, after))
  }
}

fn Matcher.family(self, before: Id, after: Id) -> Family {
  Family {
    before: @versions.before.tree.children(before),
    after: @versions.after.tree.children(after),
  }
}

// Each pair divides the gaps further, so they're found anew for each step.
fn Matcher.pair_children(edit self, family: Family) {
  // First come the children that are identical, or that have a name to know them by.
  @pair_identical_children(family)
  @pair_reordered_children(@unmatched(family))
  @pair_named_children(@unmatched(family))
  for gap in @gaps(family) { @pair_wrapped_copies(gap) }

  // Then come those that are alike: in their places, in another order, and at another depth.
  for gap in @gaps(family) { @pair_in_order(@candidates(gap.before, gap.after)) }
  left = @unmatched(family)
  @pair_moved(left.before, left.after)
  for gap in @gaps(family) { @pair_nested(gap) }

  // A `try` may still be the same one, though it's no longer much alike.
  for gap in @gaps(family) { @pair_try_in_place(gap) }
}

fn Matcher.unmatched(self, family: Family) -> Family {
  Family {
    before: family.before.filter(id => @matching.in_after[id] is none),
    after: family.after.filter(id => @matching.in_before[id] is none),
  }
}

fn Matcher.pair_identical_children(edit self, family: Family) {
  // Children that are paired already take part, so that a repeated line is paired with the copy
  // that has the same neighbors.
  old_keys = @versions.before.keys(family.before)
  new_keys = family.after.map(id => {
    shape = if @matching.in_before[id] is some(partner) {
      @versions.before.shape(partner)
    } else {
      @versions.after.shape(id)
    }

    (@versions.after.tree.row(id).field, shape)
  })

  for (i, j) in same_items(old_keys, new_keys) { @pair(family.before[i], family.after[j]) }
}

// Groups the children that are copies of each other. A leaf is only a copy within its field, so
// that `a < b` and `b < c` don't share their `b`.
fn copies_among(version: Version, children: [Id]) -> Map<(Text, Shape), List<Id>> {
  tree = version.tree
  children.group_by(id => {
    field: Text = if tree.subtree_size(id) == 1 { tree.row(id).field } else { "" }
    (field, version.shape(id))
  })
}

// Pairs the identical children that changed their order or their field. Small ones that are
// repeated, like the zeros in a table, are more likely to have been edited.
fn Matcher.pair_reordered_children(edit self, free: Family) {
  new_copies = copies_among(@versions.after, free.after)
  for key, copies in copies_among(@versions.before, free.before) {
    others = new_copies.get(key) else continue
    is_unique = copies.size == 1 and others.size == 1
    if not is_unique and not is_distinctive(@versions.before.tree, copies[0]) { continue }
    for at in 0..min(copies.size, others.size) { @pair(copies[at], others[at]) }
  }
}

// What tells a node from its siblings.
type Title =
  | name(kind: Text, Text)         // such as a parameter's
  | first_part(kind: Text, Shape)  // such as a dict's key, an assignment's target or a condition
  | bare_except

fn title_of(version: Version, id: Id) -> Title? {
  tree = version.tree
  row = tree.row(id)
  if row.kind is "FunctionDef" | "ClassDef" | "Parameter" | "keyword" | "alias" | "ImportFrom" {
    return :name(row.kind, row.value)
  }

  if row.kind == "ExceptHandler" and tree.heading_parts(id).is_empty() { return :bare_except }

  has_first_part =
    (tree.is_statement(id) or row.kind is "DictItem" | "Call") and tree.subtree_size(id) > 1
  if has_first_part { :first_part(row.kind, version.shape(id + 1)) } else { none }
}

// Maps titles to the only child that has each. It leaves out what's often repeated in other places,
// as an assignment to one variable is.
fn named_children(version: Version, children: [Id]) -> Map<Title, Id> {
  unique_by(children, id => {
    title = try title_of(version, id)
    if title is :name(_, _) | :first_part("DictItem", _) { title } else { none }
  })
}

fn Matcher.pair_named_children(edit self, free: Family) {
  olds = named_children(@versions.before, free.before)
  news = named_children(@versions.after, free.after)
  for (before, after) in same_keys(olds, news) { @pair(before, after) }
}

// The unmatched children that are in one field, between the same two paired children.
data Gap { before: List<Id> = [], after: List<Id> = [] }

// A chain's branches count as one field.
fn gap_field(tree: Tree, id: Id, extent: Extent) -> Text {
  if extent == :branch { "" } else { tree.row(id).field }
}

fn Matcher.gaps(self, family: Family, extent: Extent = :subtree) -> List<Gap> {
  new_children = Set.of(family.after)
  items = family.before.filter_map(id => {
    partner = try @matching.in_after[id]
    changed_clause = @versions.before.tree.is_statement(id)
      and gap_field(@versions.before.tree, id, extent)
        != gap_field(@versions.after.tree, partner, extent)
    if changed_clause or not new_children.has(partner) { return none }
    Item { position: partner, weight: 1 }
  })

  // Children that moved don't divide gaps. The others are known by their ids in the new tree.
  dividers = Set.of(rising.heaviest(items).map(index => items[index].position))
  var gaps = Map<(Text, Id), Gap>(), previous = root
  for id in family.before {
    match @matching.in_after[id] {
      some(partner) => if dividers.has(partner) { previous = partner }
      none => gaps.get_or_insert(
        (gap_field(@versions.before.tree, id, extent), previous),
        Gap {},
      ).before.push(id)
    }
  }

  previous = root
  for id in family.after {
    if dividers.has(id) { previous = id }
    if @matching.in_before[id] is not none { continue }
    if edit gaps.get((gap_field(@versions.after.tree, id, extent), previous)) is some(gap) {
      gap.after.push(id)
    }
  }

  gaps.values().filter(gap => not gap.after.is_empty())
}
