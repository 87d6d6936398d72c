// Finds the one branch that came or went in a file or a definition where little else changed. It
// tries every such account, so neither a large branch nor a copy of the chain can mislead it.
import ./similarity { Profile }
import ./spans { LeftOut, Span }
import ./tree { Id, Tree }
import ./versions { Version, Versions }

// That's the branch and one other statement. Renames are free.
const max_differences = 2

// Returns the statements that are directly in a block, by their fields.
fn bodies(tree: Tree, block: Id) -> Map<Text, List<Id>> {
  tree.children(block)
    .filter(child => tree.is_statement(child))
    .group_by(child => Text(tree.row(child).field))
}

// One way to tell what differs between two subtrees.
pub data Plan {
  differences: Size = 0,
  branches: Size = 0,  // how many of the differences are a branch that came or went
  lost: F64 = 0.0,     // about how many nodes will have no partner
  left_out: LeftOut = LeftOut {},
  edited: List<(Id, Id)> = [],  // statements with no body, which are left out
}

fn Plan.plus(take self, other: Plan) -> Plan {
  @differences += other.differences
  @branches += other.branches
  @lost += other.lost
  @left_out.before.extend(other.left_out.before)
  @left_out.after.extend(other.left_out.after)
  @edited.extend(other.edited)
  self
}

// A statement or a branch that only one version has, and the statements that come next without it.
data Omission { span: Span, is_branch: Bool, rest: List<Id> }

fn Omission.plan(self) -> Plan {
  Plan { differences: 1, branches: Int(@is_branch), lost: F64(@span.end - @span.start) }
}

fn omissions_from(tree: Tree, statements: [Id], allows_branch: Bool) -> List<Omission> {
  first = statements.first() else return []
  var omissions = List<Omission>()
  if allows_branch and tree.is_branch(first) and tree.is_in_chain(first) {
    span = Span { start: first, end: tree.branch_end(first) }
    omissions.push(Omission {
      span,
      is_branch: true,
      rest: tree.else_part(first) + statements[1..],
    })
  }

  if not tree.is_elif(first) {
    span = Span { start: first, end: tree.end(first) }
    omissions.push(Omission { span, is_branch: false, rest: statements[1..] })
  }

  omissions
}

// Its shapes leave out the names that may have been renamed.
data Search { before: read Version, after: read Version }

// Of several branches in a row that are the same, it's the last that came or went.
fn Search.are_same_branch(self, before: Id, after: Id) -> Bool {
  @before.tree.is_branch(before)
    and @after.tree.is_branch(after)
    and @before.branch_shapes(before) == @after.branch_shapes(after)
}

// Returns the best plan for two lists of statements, if one has at most `limit` differences.
fn Search.for_lists(self, old_list: [Id], new_list: [Id], limit: Int) -> Plan? {
  var same = 0
  while old_list.get(same) is some(before)
      and new_list.get(same) is some(after)
      and @before.shape(before) == @after.shape(after) {
    same += 1
  }

  olds = old_list[same..]
  news = new_list[same..]
  if olds.is_empty() and news.is_empty() { return Plan {} }
  if limit == 0 { return none }

  var plans = List<Plan>(), allows_branch = true
  if olds is [before, ..] and news is [after, ..] {
    allows_branch = not @are_same_branch(before, after)
    if @for_statements(before, after, limit) is some(first)
        and @for_lists(olds[1..], news[1..], limit - first.differences) is some(rest) {
      plans.push(first.plus(rest))
    }
  }

  for gone in omissions_from(@before.tree, olds, allows_branch) {
    rest = @for_lists(gone.rest, news, limit - 1) else continue
    plans.push(Plan { ..gone.plan(), left_out: LeftOut { before: [gone.span] } }.plus(rest))
  }

  for added in omissions_from(@after.tree, news, allows_branch) {
    rest = @for_lists(olds, added.rest, limit - 1) else continue
    plans.push(Plan { ..added.plan(), left_out: LeftOut { after: [added.span] } }.plus(rest))
  }

  plans.min_by(plan => (plan.differences, plan.lost))
}

// Leaves out two headings, or two statements that have no body, from this many nodes in.
fn Search.for_edit(self, before: Id, after: Id, offset: Int) -> Plan {
  old_span = Span { start: before + offset, end: @before.tree.heading_end(before) }
  new_span = Span { start: after + offset, end: @after.tree.heading_end(after) }
  likeness = Profile(@before.tree, before, :heading).likeness(Profile(@after.tree, after, :heading))
  lost = (1.0 - likeness) * F64(old_span.end - before + new_span.end - after)
  Plan { differences: 1, lost, left_out: LeftOut { before: [old_span], after: [new_span] } }
}

// Returns the best plan that takes one statement for an edited version of the other.
fn Search.for_statements(self, before: Id, after: Id, limit: Int) -> Plan? {
  if not @before.tree.is_block(before) and not @after.tree.is_block(after) {
    return Plan { ..@for_edit(before, after, 0), edited: [(before, after)] }
  }

  if @before.tree.row(before).kind != @after.tree.row(after).kind { return none }

  has_same_heading = @before.heading(before, :exact) == @after.heading(after, :exact)
  var plan = if has_same_heading { Plan {} } else { @for_edit(before, after, 1) }
  old_bodies = bodies(@before.tree, before)
  new_bodies = bodies(@after.tree, after)
  for field in Set.of(old_bodies.keys() + new_bodies.keys()) {
    olds = old_bodies.get(field) else []
    news = new_bodies.get(field) else []
    plan = plan.plus(try @for_lists(olds, news, limit - plan.differences))
  }

  plan
}

fn branch_count(tree: Tree, top: Id) -> Size {
  tree.nodes[top..tree.end(top)].count(node => node.row.kind == "If")
}

// Returns the best plan for two subtrees, if it has just one branch that came or went.
pub fn find(versions: Versions, before: Id, after: Id) -> Plan? {
  if branch_count(versions.before.tree, before) == branch_count(versions.after.tree, after) {
    return none
  }

  unrenamed = versions.without_renames(before, after)
  search = Search { before: unrenamed.before, after: unrenamed.after }
  plan = try search.for_statements(before, after, max_differences)
  if plan.branches == 1 { plan } else { none }
}
