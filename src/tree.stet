// A syntax tree. A node's id is its position in preorder, so the root is 0, and a subtree is a
// range of ids.
import ./syntax { Category, Node, Row }

pub type Id = Int

pub const root = 0

pub type Tree {
  pub readonly nodes: List<Node>,
  parents: List<Id>,
  ends: List<Id>,
  indexes: List<Size>,
  previous_siblings: List<Id?>,
}

pub fn Tree.new(take nodes: List<Node>) -> Tree {
  require not nodes.is_empty()

  var parents = List.filled(nodes.size, root), ends = List.filled(nodes.size, nodes.size)
  var indexes = List<Size>(), previous_siblings = List<Id?>(), ancestors = List<Id>()
  for id, node in nodes {
    depth = node.row.depth
    if depth > ancestors.size or (depth == 0) != (id == root) { panic("nodes come in preorder") }
    indexes.push(if ancestors.get(depth) is some(sibling) { indexes[sibling] + 1 } else { 0 })
    previous_siblings.push(ancestors.get(depth))
    for finished in ancestors.split_off(depth) { ends[finished] = id }
    if ancestors.last() is some(parent) { parents[id] = parent }
    ancestors.push(id)
  }

  Tree { nodes, parents, ends, indexes, previous_siblings }
}

pub fn Tree.size(self) -> Size { @nodes.size }

pub fn Tree.row(self, id: Id) -> read Row { @nodes[id].row }

pub fn Tree.category(self, id: Id) -> Category { @nodes[id].category }

pub fn Tree.is_statement(self, id: Id) -> Bool { @category(id) is :definition | :statement }

// Two files have the same tree if they have the same rows.
pub fn Tree.rows(self) -> List<Row> { @nodes.map(node => node.row) }

// The root counts as its own parent.
pub fn Tree.parent(self, id: Id) -> Id { @parents[id] }

pub fn Tree.index_in_parent(self, id: Id) -> Size { @indexes[id] }

// Returns the first id after this node's subtree.
pub fn Tree.end(self, id: Id) -> Id { @ends[id] }

pub fn Tree.subtree_size(self, id: Id) -> Int { @end(id) - id }

pub fn Tree.children(self, id: Id) -> List<Id> {
  var children = List<Id>(), child = id + 1
  while child < @end(id) {
    children.push(child)
    child = @end(child)
  }

  children
}

// These two only find a sibling in the same field.
pub fn Tree.sibling_before(self, id: Id) -> Id? {
  sibling = try @previous_siblings[id]
  if @row(sibling).field == @row(id).field { sibling } else { none }
}

pub fn Tree.sibling_after(self, id: Id) -> Id? {
  sibling = @end(id)
  if sibling < @size() and @sibling_before(sibling) == id { sibling } else { none }
}

// Returns the nearest definition above this node, or else the root.
pub fn Tree.enclosing_definition(self, id: Id) -> Id {
  var at = @parent(id)
  while at != root and @category(at) != :definition { at = @parent(at) }
  at
}

// Returns the nearest definition that's above all of these nodes, or else the root.
pub fn Tree.common_scope(self, ids: [Id]) -> Id {
  var scope = @enclosing_definition(ids[0])
  for id in ids {
    while scope != root and not scope < id < @end(scope) { scope = @enclosing_definition(scope) }
  }

  scope
}
