// Finds the one branch that came or went in a file or a definition where little else changed. It
// tries every such account, so neither a large branch nor a copy of the chain can mislead it.
part of matcher

// That's the branch and one other statement. Renames are free.
const max_differences = 2

// Returns the statements that are directly in a block, by their fields.
fn bodies(tree: Tree, block: Id) -> Map<Text, List<Id>> {
  tree.children(block)
    .filter(child => tree.is_statement(child))
    .group_by(child => Text(tree.row(child).field))
}

// The ids from `start` up to `end`.
data Span { start: Id, end: Id }

// A way to tell what differs. It pairs the nodes that it doesn't leave out, in order.
data Plan {
  differences: Size = 0,
  branches: Size = 0,  // how many of the differences are a branch that came or went
  lost: F64 = 0.0,     // about how many nodes will have no partner
  left_before: List<Span> = [],
  left_after: List<Span> = [],
  edited: List<(Id, Id)> = [],  // statements with no body, which are left out
}

fn Plan.plus(take self, other: Plan) -> Plan {
  @differences += other.differences
  @branches += other.branches
  @lost += other.lost
  @left_before.extend(other.left_before)
  @left_after.extend(other.left_after)
  @edited.extend(other.edited)
  self
}

// A statement or a branch that only one version has, and the statements that come next without it.
data Omission { span: Span, is_branch: Bool, rest: List<Id> }

fn Omission.plan(self) -> Plan {
  Plan { differences: 1, branches: Int(@is_branch), lost: F64(@span.end - @span.start) }
}

fn omissions_from(tree: Tree, statements: [Id], allows_branch: Bool) -> List<Omission> {
  first = statements.first() else return []
  var omissions = List<Omission>()
  if allows_branch and tree.is_branch(first) and tree.is_in_chain(first) {
    span = Span { start: first, end: tree.branch_end(first) }
    omissions.push(Omission {
      span,
      is_branch: true,
      rest: tree.else_part(first) + statements[1..],
    })
  }

  if not tree.is_elif(first) {
    span = Span { start: first, end: tree.end(first) }
    omissions.push(Omission { span, is_branch: false, rest: statements[1..] })
  }

  omissions
}

// Its shapes leave out the names that may have been renamed.
data Search { before: read Version, after: read Version }

// Of several branches in a row that are the same, it's the last that came or went.
fn Search.are_same_branch(self, before: Id, after: Id) -> Bool {
  @before.tree.is_branch(before)
    and @after.tree.is_branch(after)
    and @before.branch_shapes(before) == @after.branch_shapes(after)
}

// Returns the best plan for two lists of statements, if one has at most `limit` differences.
fn Search.for_lists(self, old_list: [Id], new_list: [Id], limit: Int) -> Plan? {
  var same = 0
  while old_list.get(same) is some(before)
      and new_list.get(same) is some(after)
      and @before.shape(before) == @after.shape(after) {
    same += 1
  }

  olds = old_list[same..]
  news = new_list[same..]
  if olds.is_empty() and news.is_empty() { return Plan {} }
  if limit == 0 { return none }

  var plans = List<Plan>(), allows_branch = true
  if olds is [before, ..] and news is [after, ..] {
    allows_branch = not @are_same_branch(before, after)
    if @for_statements(before, after, limit) is some(first)
        and @for_lists(olds[1..], news[1..], limit - first.differences) is some(rest) {
      plans.push(first.plus(rest))
    }
  }

  for gone in omissions_from(@before.tree, olds, allows_branch) {
    rest = @for_lists(gone.rest, news, limit - 1) else continue
    plans.push(Plan { ..gone.plan(), left_before: [gone.span] }.plus(rest))
  }

  for added in omissions_from(@after.tree, news, allows_branch) {
    rest = @for_lists(olds, added.rest, limit - 1) else continue
    plans.push(Plan { ..added.plan(), left_after: [added.span] }.plus(rest))
  }

  plans.min_by(plan => (plan.differences, plan.lost))
}

// Leaves out two headings, or two statements that have no body, from this many nodes in.
fn Search.for_edit(self, before: Id, after: Id, offset: Int) -> Plan {
  old_span = Span { start: before + offset, end: @before.tree.heading_end(before) }
  new_span = Span { start: after + offset, end: @after.tree.heading_end(after) }
  likeness = Profile(@before.tree, before, :heading).likeness(Profile(@after.tree, after, :heading))
  lost = (1.0 - likeness) * F64(old_span.end - before + new_span.end - after)
  Plan { differences: 1, lost, left_before: [old_span], left_after: [new_span] }
}

// Returns the best plan that takes one statement for an edited version of the other.
fn Search.for_statements(self, before: Id, after: Id, limit: Int) -> Plan? {
  if not @before.tree.is_block(before) and not @after.tree.is_block(after) {
    return Plan { ..@for_edit(before, after, 0), edited: [(before, after)] }
  }

  if @before.tree.row(before).kind != @after.tree.row(after).kind { return none }

  has_same_heading = @before.heading(before, :exact) == @after.heading(after, :exact)
  var plan = if has_same_heading { Plan {} } else { @for_edit(before, after, 1) }
  old_bodies = bodies(@before.tree, before)
  new_bodies = bodies(@after.tree, after)
  for field in Set.of(old_bodies.keys() + new_bodies.keys()) {
    olds = old_bodies.get(field) else []
    news = new_bodies.get(field) else []
    plan = plan.plus(try @for_lists(olds, news, limit - plan.differences))
  }

  plan
}

// Returns a subtree's nodes, apart from those that a plan leaves out.
fn nodes_without(tree: Tree, top: Id, spans: [Span]) -> List<Id> {
  List
    .filled_by(tree.subtree_size(top), offset => top + offset)
    .filter(id => not spans.any(span => span.start <= id < span.end))
}

fn Plan.pairs(self, versions: Versions, before: Id, after: Id) -> List<(Id, Id)> {
  new_nodes = nodes_without(versions.after.tree, after, @left_after)
  var pairs = List<(Id, Id)>()
  for at, id in nodes_without(versions.before.tree, before, @left_before) {
    pairs.push((id, new_nodes[at]))
  }

  pairs
}

fn branch_count(tree: Tree, top: Id) -> Size {
  tree.nodes[top..tree.end(top)].count(node => node.row.kind == "If")
}

// For the shape of each definition, how many more the new tree has than the old.
type Surplus = Map<Shape, Int>

fn surplus_of(versions: Versions) -> Surplus {
  var surplus = Surplus()
  for id, shape in versions.before.shapes_in(root) {
    if versions.before.tree.category(id) == :definition { surplus.get_or_insert(shape, 0) -= 1 }
  }

  for id, shape in versions.after.shapes_in(root) {
    if versions.after.tree.category(id) == :definition { surplus.get_or_insert(shape, 0) += 1 }
  }

  surplus
}

// Whether these take a definition for edited, though the other tree has as many copies of it.
fn hides_intact_move(versions: Versions, surplus: Surplus, pairs: [(Id, Id)]) -> Bool {
  pairs.any(((before, after)) => {
    versions.before.tree.category(before) == :definition
      and not versions.are_identical(before, after)
      and (surplus[versions.before.shape(before)] >= 0 or surplus[versions.after.shape(after)] <= 0)
  })
}

// If a plan for two subtrees has just one branch that came or went, this makes its pairs.
fn Matcher.pair_around_branch(edit self, before: Id, after: Id, surplus: Surplus) {
  old_tree = @versions.before.tree
  new_tree = @versions.after.tree
  if branch_count(old_tree, before) == branch_count(new_tree, after) { return }

  blurred = @versions.without_renames(before, after)
  search = Search { before: blurred.before, after: blurred.after }
  plan = search.for_statements(before, after, max_differences) else return
  if plan.branches != 1 { return }

  pairs = plan.pairs(@versions, before, after)
  if hides_intact_move(@versions, surplus, pairs) { return }

  for (id, other) in pairs { @matching.pair(id, other) }
  for (id, other) in plan.edited { @pair_in_order(@candidates([id], [other])) }
}

// Looks for a lone branch or addition in the whole file, and then in each definition that kept its
// name.
fn Matcher.pair_around_lone_changes(edit self) {
  surplus = surplus_of(@versions)
  @pair_around_branch(root, root, surplus)
  @pair_around_addition(root, root, surplus)

  // These scopes go together by their names alone, whether or not a search pairs them.
  var scopes = Matching(@versions.before.tree.size(), @versions.after.tree.size())
  scopes.pair(root, root)
  var namesakes = Namesakes(@versions, @matching)
  while namesakes.next_pair(scopes) is some((before, after)) {
    scopes.pair(before, after)
    @pair_around_branch(before, after, surplus)
    @pair_around_addition(before, after, surplus)
  }
}
