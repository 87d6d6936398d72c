// Pairs all the rest of a file or a definition in which just one branch or statement came or went.
// lone_branch.stet and lone_statement.stet find those.
part of matcher

// Looks in the whole file, and then in each definition that kept its name.
fn Matcher.pair_around_lone_changes(edit self) {
  surplus = surplus_of(@versions)
  @pair_around_lone_change(root, root, surplus)

  // These scopes go together by their names alone, whether or not a search pairs them.
  var scopes = Matching(@versions.before.tree.size(), @versions.after.tree.size())
  scopes.pair(root, root)
  var namesakes = Namesakes(@versions, @matching)
  while namesakes.next_pair(scopes) is some((before, after)) {
    scopes.pair(before, after)
    @pair_around_lone_change(before, after, surplus)
  }
}

fn Matcher.pair_around_lone_change(edit self, before: Id, after: Id, surplus: Surplus) {
  if lone_branch.find(@versions, before, after) is some(plan)
      and @pair_rest(before, after, plan.left_out, surplus) {
    for (id, other) in plan.edited { @pair_in_order(@candidates([id], [other])) }
  }

  if lone_statement.find(@versions, before, after) is some(left_out) {
    _ = @pair_rest(before, after, left_out, surplus, is_only_change: before == root)
  }
}

// Pairs all of two subtrees but what's left out, and returns whether it did. It won't hide an
// intact definition's move, but there's none to hide if nothing else in the file changed.
fn Matcher.pair_rest(
  edit self,
  before: Id,
  after: Id,
  left_out: LeftOut,
  surplus: Surplus,
  is_only_change: Bool = false,
) -> Bool {
  pairs = left_out.other_pairs(@versions, before, after)
  if not is_only_change and hides_intact_move(@versions, surplus, pairs) { return false }

  for (id, other) in pairs { @matching.pair(id, other) }
  true
}

// For the shape of each definition, how many more the new tree has than the old.
type Surplus = Map<Shape, Int>

fn surplus_of(versions: Versions) -> Surplus {
  var surplus = Surplus()
  for id, shape in versions.before.shapes_in(root) {
    if versions.before.tree.category(id) == :definition { surplus.get_or_insert(shape, 0) -= 1 }
  }

  for id, shape in versions.after.shapes_in(root) {
    if versions.after.tree.category(id) == :definition { surplus.get_or_insert(shape, 0) += 1 }
  }

  surplus
}

// Whether these pairs take a definition for edited, though the other tree has as many copies of it.
fn hides_intact_move(versions: Versions, surplus: Surplus, pairs: [(Id, Id)]) -> Bool {
  pairs.any(((before, after)) => {
    versions.before.tree.category(before) == :definition
      and not versions.are_identical(before, after)
      and (surplus[versions.before.shape(before)] >= 0 or surplus[versions.after.shape(after)] <= 0)
  })
}
