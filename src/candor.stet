// Checks that each entry tells what its edits do. A reader never sees the edits, only an entry's
// action and the code and lines that it points to.
import ./edits { Edit }
import ./entries { Entry, Site }
import ./matching { Matching }
import ./tree { Id, Tree, root }
import ./versions { Versions }

// One of the two trees, and the partners of its nodes in the other.
pub data MatchedTree { tree: read Tree, partners: [Id?] }

// Whether a node is in the code that a site names. A branch's code stops before its `else`.
fn MatchedTree.covers(self, site: Site, id: Id) -> Bool {
  first = site.nodes.first() else return false
  last = site.nodes[site.nodes.size - 1]
  first <= id < @tree.end(last) and (not site.is_branch or id < @tree.branch_end(last))
}

// Whether a node is in the block that a site names, and not in an `else` or another clause of it.
// An entry only quotes the block's heading, which says nothing of those.
fn MatchedTree.surrounds(self, site: Site, id: Id) -> Bool {
  if not @covers(site, id) { return false }

  var at = @tree.chain_head(id)
  while at > site.nodes[0] {
    if @tree.is_statement(at) and @tree.row(at).field != "body" { return false }
    at = @tree.parent(at)
  }

  true
}

// What follows a branch gets a new parent whenever that branch comes, goes or moves.
fn MatchedTree.follows(self, site: Site, id: Id) -> Bool {
  site.is_branch and site.nodes == [@tree.parent(id)] and @tree.row(id).field == "orelse"
}

// Whether a site's lines are just those of its nodes, or one line if it has none.
fn MatchedTree.has_true_lines(self, site: Site) -> Bool {
  if site.nodes.is_empty() { return site.lines.first == site.lines.last }
  if site.is_branch {
    return site.nodes is [id] and site.lines == @tree.branch_lines(id)
  }

  spans = site.nodes.map(id => @tree.nodes[id].lines)
  spans.map(span => span.first).min() == site.lines.first
    and spans.map(span => span.last).max() == site.lines.last
}

// Whether a site has the line of its first node's name, or else the lines of its value.
fn MatchedTree.points_to_value(self, site: Site) -> Bool {
  node = @tree.nodes[site.nodes[0]]
  if not @tree.has_name(site.nodes[0]) { return site.lines == node.lines }
  site.lines.first == node.name_line == site.lines.last
}

// Whether a site is in the file of its first node. With no nodes, it's in the file that now has the
// code around the other version's site.
fn MatchedTree.has_true_file(self, site: Site, other: MatchedTree, counterpart: Site) -> Bool {
  if site.nodes.first() is some(id) { return site.file == @tree.file_of(id) }

  var at = counterpart.nodes[0]
  while at != root and other.partners[at] is none { at = other.tree.parent(at) }
  other.partners[at] is some(holder) and site.file == @tree.file_of(holder)
}

// Whether a site has one node, or neighbors with nothing between them.
fn MatchedTree.is_run(self, site: Site) -> Bool {
  not site.nodes.is_empty() and every at in 1..site.nodes.size {
    @tree.sibling_before(site.nodes[at]) == site.nodes[at - 1]
  }
}

// Whether a site names code that's only in this version.
fn MatchedTree.has_alone(self, site: Site) -> Bool {
  @is_run(site) and site.nodes.all(id => @partners[id] is none)
}

// Whether this site's nodes are all inside the other version's site.
fn MatchedTree.is_inside(self, site: Site, other: MatchedTree, outer: Site) -> Bool {
  not site.nodes.is_empty()
    and site.nodes.all(id => @partners[id] is some(partner) and other.surrounds(outer, partner))
}

pub data Comparison { before: MatchedTree, after: MatchedTree }

// Returns where an inserted node is in the new tree.
fn Comparison.position(self, inserted: Id) -> Id { inserted - @before.partners.size }

spec fn is_in_site(tree: Tree, site: Site, id: Id) -> Bool {
  first = site.nodes.first() else return false
  last = site.nodes[site.nodes.size - 1]
  0 <= last < tree.nodes.size and first <= id < tree.end(last)
}

spec fn is_after_branch(tree: Tree, site: Site, id: Id) -> Bool {
  site.is_branch
    and 0 <= id < tree.nodes.size
    and site.nodes.has(tree.parents[id])
    and tree.row(id).field == "orelse"
}

// These say what a reader learns from an entry about one node.
pub spec fn Comparison.says_inserted(self, entry: Entry, id: Id) -> Bool {
  entry.action is :inserted | :wrapped(_) | :replaced(_, _, _)
    and is_in_site(@after.tree, entry.after, id)
}

pub spec fn Comparison.says_deleted(self, entry: Entry, id: Id) -> Bool {
  entry.action is :deleted | :unwrapped(_) | :replaced(_, _, _)
    and is_in_site(@before.tree, entry.before, id)
}

pub spec fn says_changed(entry: Entry, id: Id) -> Bool {
  entry.action is :changed | :renamed(_) and entry.before.nodes.has(id)
}

// A node also changes its place if a block comes or goes around it, or a branch just before it.
pub spec fn Comparison.says_moved(self, entry: Entry, id: Id) -> Bool {
  some(some(partner)) = @before.partners.get(id) else return false
  is_in_both =
    is_in_site(@before.tree, entry.before, id) and is_in_site(@after.tree, entry.after, partner)
  (entry.action is :reordered | :moved | :wrapped(_) and entry.before.nodes.has(id))
    or (entry.action is :unwrapped(_) and entry.after.nodes.has(partner))
    or (entry.action is :replaced(_, _, _) and is_in_both)
    or is_after_branch(@before.tree, entry.before, id)
    or is_after_branch(@after.tree, entry.after, partner)
}

pub spec fn Comparison.says(self, entry: Entry, step: Edit) -> Bool {
  match step {
    :insert(node, _, _, _) => @says_inserted(entry, node - @before.partners.size)
    :delete(node) => @says_deleted(entry, node)
    :move(node, _) => @says_moved(entry, node)
    :change(node, _) => says_changed(entry, node)
  }
}

// The nodes that an entry names in each version.
data Named { before: Set<Id>, after: Set<Id> }

fn Comparison.tells_of_move(self, entry: Entry, named: Named, node: Id) -> Bool {
  partner = @before.partners[node] else return false
  if @before.follows(entry.before, node) or @after.follows(entry.after, partner) { return true }

  match entry.action {
    :reordered | :moved | :wrapped(_) => named.before.has(node)
    :unwrapped(_) => named.after.has(partner)
    :replaced(_, _, _) =>
      @before.surrounds(entry.before, node) and @after.surrounds(entry.after, partner)
    :inserted | :deleted | :changed | :renamed(_) => false
  }
}

fn Comparison.tells_of(self, entry: Entry, named: Named, step: Edit) -> Bool {
  match step {
    :insert(node, _, _, _) => entry.action is :inserted | :wrapped(_) | :replaced(_, _, _)
      and @after.covers(entry.after, @position(node))
    :delete(node) => entry.action is :deleted | :unwrapped(_) | :replaced(_, _, _)
      and @before.covers(entry.before, node)
    :move(node, _) => @tells_of_move(entry, named, node)
    :change(node, _) => entry.action is :changed | :renamed(_) and named.before.has(node)
  }
}

// Whether an entry says no less than its edits do.
fn Comparison.tells_all(self, entry: Entry) -> Bool {
  claim if result {
    every step in entry.edits { @says(entry, step) }
  }

  named = Named { before: Set.of(entry.before.nodes), after: Set.of(entry.after.nodes) }
  entry.edits.all(step => @tells_of(entry, named, step))
}

// Whether an entry puts one block in the new version, with this many new statements inside it.
fn Comparison.adds(self, entry: Entry, count: Size) -> Bool {
  [top] = entry.after.nodes else return false
  @after.has_alone(entry.after)
    and count == entry.edits.count(step => {
      step is :insert(node, _, _, _)
        and @position(node) != top
        and @after.tree.is_statement(@position(node))
    })
}

fn Comparison.drops(self, entry: Entry, count: Size) -> Bool {
  [top] = entry.before.nodes else return false
  @before.has_alone(entry.before)
    and count == entry.edits.count(step => {
      step is :delete(node) and node != top and @before.tree.is_statement(node)
    })
}

fn Comparison.names_same_nodes(self, entry: Entry) -> Bool {
  entry.before.nodes.map(id => @before.partners[id]) == entry.after.nodes.map(id => some(id))
}

fn moves_all(entry: Entry) -> Bool {
  moved = entry.edits.filter_map(step => if step is :move(node, _) { node } else { none })
  Set.of(moved).has_all(Set.of(entry.before.nodes))
}

// Whether all of an entry's nodes went from one value to one other.
fn Comparison.has_one_change(self, entry: Entry) -> Bool {
  from = @before.tree.row(entry.before.nodes[0]).value
  to = @after.tree.row(entry.after.nodes[0]).value
  from != to
    and entry.before.nodes.all(id => @before.tree.row(id).value == from)
    and entry.after.nodes.all(id => @after.tree.row(id).value == to)
}

// Whether what an entry says did happen, to the nodes that it names.
fn Comparison.is_true(self, entry: Entry) -> Bool {
  before = entry.before
  after = entry.after
  match entry.action {
    :inserted => before.nodes.is_empty() and @after.has_alone(after)
    :deleted => after.nodes.is_empty() and @before.has_alone(before)
    :wrapped(added) => @adds(entry, added) and @before.is_inside(before, @after, after)
    :unwrapped(dropped) => @drops(entry, dropped) and @after.is_inside(after, @before, before)
    :replaced(_, dropped, added) => @drops(entry, dropped) and @adds(entry, added)
    :reordered | :moved => moves_all(entry)
      and @names_same_nodes(entry)
      and @before.is_run(before)
      and @after.is_run(after)
    :changed => before.nodes.size == 1 and @names_same_nodes(entry) and @has_one_change(entry)
    :renamed(_) => @names_same_nodes(entry) and @has_one_change(entry)
  }
}

fn Comparison.has_true_lines(self, entry: Entry) -> Bool {
  if entry.action is :changed | :renamed(_) {
    @before.points_to_value(entry.before) and @after.points_to_value(entry.after)
  } else {
    @before.has_true_lines(entry.before) and @after.has_true_lines(entry.after)
  }
}

fn Comparison.has_true_files(self, entry: Entry) -> Bool {
  @before.has_true_file(entry.before, @after, entry.after)
    and @after.has_true_file(entry.after, @before, entry.before)
}

pub fn Comparison.is_candid(self, entry: Entry) -> Bool {
  claim if result {
    every step in entry.edits { @says(entry, step) }
  }

  @tells_all(entry) and @is_true(entry) and @has_true_lines(entry) and @has_true_files(entry)
}

pub fn Comparison.new(versions: read Versions, matching: read Matching) -> Comparison {
  Comparison {
    before: MatchedTree { tree: versions.before.tree, partners: matching.in_after },
    after: MatchedTree { tree: versions.after.tree, partners: matching.in_before },
  }
}
