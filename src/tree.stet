// A syntax tree. A node's id is its position in preorder, so the root is 0, and a subtree is a
// range of ids.
//
// An `if` and its `elif`s are a *chain* of *branches*. As in Python's own tree, each branch is an
// "If" node that's all of the `else` of the one before.
//
// A folder is one tree too, whose root has each file's module as a child.
import ./syntax { Category, Lines, Node, Row }

pub type Id = Int

// Which of a tree's files, counted from 0.
pub type FileIndex = Int

pub const root = 0

pub type Tree {
  pub readonly nodes: List<Node>,
  pub readonly parents: List<Id>,
  pub readonly modules: List<Id> = [],  // the top of each file
  ends: List<Id>,
  indexes: List<Size>,
  previous_siblings: List<Id?>,
  heads: Map<Id, Id> = Map(),  // for each `elif`, the first branch of its chain
}
  claim @parents.size == @ends.size == @indexes.size == @nodes.size and not @nodes.is_empty()
  claim @nodes[root].row.depth == 0 and @parents[root] == root

  // The parents, ends and indexes are those that the rows' depths give.
  claim every id in 1..@nodes.size { is_parent(@nodes, @parents[id], id) }
  claim every id in 0..@nodes.size { is_end(@nodes, id, @ends[id]) }
  claim every id in 1..@nodes.size { @indexes[id] == @parents[1..id].count_of(@parents[id]) }

// A node's parent is the last one before it that's less deep.
pub spec fn is_parent(nodes: [Node], parent: Id, child: Id) -> Bool {
  0 <= parent < child < nodes.size
    and nodes[child].row.depth == nodes[parent].row.depth + 1
    and every id in parent + 1..child { nodes[id].row.depth > nodes[parent].row.depth }
}

// A subtree ends at the first node after its top that's no deeper.
spec fn is_end(nodes: [Node], top: Id, end: Id) -> Bool {
  0 <= top < end <= nodes.size
    and (end == nodes.size or nodes[end].row.depth <= nodes[top].row.depth)
    and every id in top + 1..end { nodes[id].row.depth > nodes[top].row.depth }
}

fn subtree_ends(nodes: [Node]) -> List<Id> {
  claim result.size == nodes.size
  claim every id in 0..nodes.size { is_end(nodes, id, result[id]) }

  var ends = List.filled(nodes.size, nodes.size)
  for top in reverse 0..nodes.size {
    invariant every id in top..nodes.size { is_end(nodes, id, ends[id]) }

    var end = top + 1
    while end < nodes.size and nodes[end].row.depth > nodes[top].row.depth { end = ends[end] }

    ends[top] = end
  }

  ends
}

fn indexes_among_siblings(parents: [Id]) -> List<Size> {
  require not parents.is_empty()

  claim result.size == parents.size
  claim every id in 1..parents.size { result[id] == parents[1..id].count_of(parents[id]) }

  var indexes: List<Size> = [0], child_counts = List.filled(parents.size, 0)
  for id in 1..parents.size {
    invariant every parent in 0..parents.size {
      child_counts[parent] == parents[1..id].count_of(parent)
    }

    indexes.push(child_counts[parents[id]])
    child_counts[parents[id]] += 1
  }

  indexes
}

pub fn Tree.new(take nodes: List<Node>) -> Tree {
  require not nodes.is_empty()

  claim result.nodes == old nodes

  var parents = List.filled(nodes.size, root)
  var previous_siblings = List<Id?>(), ancestors = List<Id>()
  for id, node in nodes {
    invariant every level, ancestor in ancestors {
      0 <= ancestor < id
        and nodes[ancestor].row.depth == level
        and every later in ancestor + 1..id { nodes[later].row.depth > level }
    }

    depth = node.row.depth
    if depth > ancestors.size or (depth == 0) != (id == root) { panic("nodes come in preorder") }
    previous_siblings.push(ancestors.get(depth))
    ancestors.truncate(depth)
    if ancestors.last() is some(parent) { parents[id] = parent }
    ancestors.push(id)
  }

  ends = subtree_ends(nodes)
  indexes = indexes_among_siblings(parents)
  var tree = Tree { nodes, parents, ends, indexes, previous_siblings }
  for id in 0..tree.size() {
    if tree.is_module(id) { tree.modules.push(id) }
    if tree.is_branch(id) and tree.else_part(id) is [only] and tree.is_branch(only) {
      tree.heads[only] = tree.chain_head(id)
    }
  }

  tree
}

// Makes a folder's tree from the nodes of each of its files.
pub fn Tree.of_files(take files: List<List<Node>>) -> Tree {
  row = Row { depth: 0, field: "", kind: "Folder", value: "" }
  lines = Lines { first: 1, last: 1 }
  var nodes: List<Node> = [Node { row, category: :other, lines, name_line: 1 }]
  for edit file in files {
    for edit node in file { node.row.depth += 1 }
    nodes.append(replace(edit file, []))
  }

  Tree(nodes)
}

// Returns some of a subtree's nodes as a tree of their own. Each but the first needs its parent.
pub fn Tree.excerpt(self, ids: [Id]) -> Tree {
  var nodes = ids.map(id => @nodes[id])
  for edit node in nodes { node.row.depth -= @row(ids[0]).depth }
  Tree(nodes)
}

pub fn Tree.size(self) -> Size { @nodes.size }

pub fn Tree.ids(self) -> List<Id> { List.filled_by(@size(), id => id) }

pub fn Tree.has(self, id: Id) -> Bool { 0 <= id < @size() }

pub fn Tree.row(self, id: Id) -> read Row { @nodes[id].row }

pub fn Tree.category(self, id: Id) -> Category { @nodes[id].category }

pub fn Tree.is_statement(self, id: Id) -> Bool { @category(id) is :definition | :statement }

pub fn Tree.is_module(self, id: Id) -> Bool { @row(id).kind == "Module" }

// Whether a node is a function or a class that's directly in its file.
pub fn Tree.is_top_definition(self, id: Id) -> Bool {
  @category(id) == :definition and @is_module(@parent(id))
}

// Whether a node is a name that's assigned to, alone or among others.
fn Tree.is_assigned(self, id: Id) -> Bool {
  var at = id
  while @row(@parent(at)).kind is "Tuple" | "List" | "Starred" { at = @parent(at) }
  @row(id).kind == "Name"
    and @row(at).field is "target" | "targets"
    and @row(@parent(at)).kind is "Assign" | "AnnAssign"
}

// Whether a node defines a name that another file could import. It may be in an `if` or a `try`.
pub fn Tree.defines_top_name(self, id: Id) -> Bool {
  (@category(id) == :definition or @is_assigned(id)) and @enclosing_definition(id) == root
}

pub fn Tree.file_of(self, id: Id) -> FileIndex { @modules.partition_point(top => top <= id) - 1 }

// Returns the id that a node would have in a tree of its file alone.
pub fn Tree.id_in_file(self, id: Id) -> Id { id - @modules[@file_of(id)] }

// Whether a node's value is a name. A `from` import's is that of its module.
pub fn Tree.has_name(self, id: Id) -> Bool {
  @category(id) is :definition | :identifier or @row(id).kind == "ImportFrom"
}

// Two files have the same tree if they have the same rows.
pub fn Tree.rows(self) -> List<Row> { @nodes.map(node => node.row) }

// The root counts as its own parent.
pub fn Tree.parent(self, id: Id) -> Id { @parents[id] }

pub fn Tree.index_in_parent(self, id: Id) -> Size { @indexes[id] }

pub proof fn Tree.later_sibling_has_higher_index(self, left: Id, right: Id) {
  require root < left < right < @size() and @parents[left] == @parents[right]

  claim @index_in_parent(left) < @index_in_parent(right)

  prove @parents[1..right] == @parents[1..left] + [@parents[left]] + @parents[left + 1..right]
}

// Returns the first id after this node's subtree.
pub fn Tree.end(self, id: Id) -> Id { @ends[id] }

pub fn Tree.subtree_size(self, id: Id) -> Int { @end(id) - id }

pub fn Tree.children(self, id: Id) -> List<Id> { @children_before(id, @end(id)) }

// Returns a statement's children that come before its body.
pub fn Tree.heading_parts(self, id: Id) -> List<Id> { @children_before(id, @heading_end(id)) }

fn Tree.children_before(self, id: Id, end: Id) -> List<Id> {
  var children = List<Id>(), child = id + 1
  while child < end {
    children.push(child)
    child = @end(child)
  }

  children
}

// Returns the first id in a statement's body, or after the statement if it has no body.
pub fn Tree.heading_end(self, id: Id) -> Id {
  var child = id + 1
  while child < @end(id) and not @is_statement(child) { child = @end(child) }
  child
}

pub fn Tree.is_block(self, id: Id) -> Bool { @heading_end(id) < @end(id) }

// These two only find a sibling in the same field.
pub fn Tree.sibling_before(self, id: Id) -> Id? {
  sibling = try @previous_siblings[id]
  if @row(sibling).field == @row(id).field { sibling } else { none }
}

pub fn Tree.sibling_after(self, id: Id) -> Id? {
  sibling = @end(id)
  if sibling < @size() and @sibling_before(sibling) == id { sibling } else { none }
}

// Returns the nearest definition above this node, or else the root.
pub fn Tree.enclosing_definition(self, id: Id) -> Id {
  var at = @parent(id)
  while at != root and @category(at) != :definition { at = @parent(at) }
  at
}

// Returns the statement that a node is in, or is, at the top level of its file.
pub fn Tree.top_statement(self, id: Id) -> Id {
  var at = id
  while at != root and not @is_module(@parent(at)) { at = @parent(at) }
  at
}

// Returns the nearest definition that's above all of these nodes, or else the root.
pub fn Tree.common_scope(self, ids: [Id]) -> Id {
  var scope = @enclosing_definition(ids[0])
  for id in ids {
    while scope != root and not scope < id < @end(scope) { scope = @enclosing_definition(scope) }
  }

  scope
}

pub fn Tree.is_branch(self, id: Id) -> Bool { @row(id).kind == "If" }

pub fn Tree.is_elif(self, id: Id) -> Bool { @heads.has(id) }

pub fn Tree.is_in_chain(self, id: Id) -> Bool { @is_elif(id) or @next_branch(id) is not none }

// Any node but an `elif` is its own head.
pub fn Tree.chain_head(self, id: Id) -> Id { @heads.get(id) else id }

pub fn Tree.heads_with_elifs(self) -> List<Id> { Set.of(@heads.values()).keys() }

// Returns a branch's condition, and then the statements of its own body.
pub fn Tree.own_part(self, id: Id) -> List<Id> {
  @children(id).filter(child => @row(child).field != "orelse")
}

// Returns what follows a branch's own body: an `elif`, or the statements of an `else`.
pub fn Tree.else_part(self, id: Id) -> List<Id> {
  @children(id).filter(child => @row(child).field == "orelse")
}

// Returns the first id after a branch's condition and its own body.
pub fn Tree.branch_end(self, id: Id) -> Id { @else_part(id).first() else @end(id) }

pub fn Tree.next_branch(self, id: Id) -> Id? { @else_part(id).first_where(next => @is_elif(next)) }

// Returns a branch and those that follow it.
pub fn Tree.chain(self, first: Id) -> List<Id> {
  var branches = List<Id>(), next: Id? = first
  while next is some(id) {
    branches.push(id)
    next = @next_branch(id)
  }

  branches
}

// A branch's lines stop before the next `elif` or `else`.
pub fn Tree.branch_lines(self, id: Id) -> Lines {
  last = @own_part(id).last() else panic("it has a body")
  Lines { first: @nodes[id].lines.first, last: @nodes[last].lines.last }
}

// Returns the line that a child in this field would follow: where the node before it ends, or else
// where its parent starts. Only a decorator can come above a definition's own heading.
pub fn Tree.line_to_follow(self, parent: Id, field: Str, previous: Id?) -> Int {
  line = if previous is some(id) { @nodes[id].lines.last } else { @nodes[parent].lines.first }
  is_below_heading = @category(parent) == :definition and field != "decorator_list"
  if is_below_heading { max(line, @nodes[parent].name_line) } else { line }
}

pub fn Tree.line_before(self, id: Id) -> Int {
  @line_to_follow(@parent(id), @row(id).field, @previous_siblings[id])
}
