// The edits that turn one tree into another, and what it means to apply them.
//
// A node of the old tree goes by its id there. An inserted node takes any id that isn't one of
// those. The edits take effect together, so their order doesn't matter: deleted and moved nodes
// leave their parents, inserted and moved ones take their places, and the children that no edit
// touches fill the other places in their old order.
part uniqueness

import ./tree { Id, Tree, root }

// The index counts all the children that the parent ends up with.
pub data Place { parent: Id, index: Size, field: Text }

pub type Edit =
  | insert(node: Id, kind: Text, value: Text, place: Place)
  | delete(node: Id)  // its children have to be deleted or moved too
  | move(node: Id, place: Place)
  | change(node: Id, value: Text)

// An edited tree, and the id by which the edits know each of its nodes.
pub data Outcome { tree: read Tree, ids: [Id] }

spec fn is_old(before: Tree, id: Id) -> Bool { 0 <= id < before.nodes.size }

spec fn inserts(edits: [Edit], id: Id) -> Bool {
  any step in edits { step is :insert(node, _, _, _) and node == id }
}

spec fn deletes(edits: [Edit], id: Id) -> Bool {
  any step in edits { step is :delete(node) and node == id }
}

spec fn moves(edits: [Edit], id: Id) -> Bool {
  any step in edits { step is :move(node, _) and node == id }
}

spec fn changes(edits: [Edit], id: Id) -> Bool {
  any step in edits { step is :change(node, _) and node == id }
}

spec fn has_no_repeats(ids: [Id]) -> Bool {
  every a in 0..ids.size {
    every b in 0..a { ids[a] != ids[b] }
  }
}

spec fn is_well_named(after: Outcome) -> Bool {
  after.ids.size == after.tree.nodes.size
    and after.ids[root] == root
    and every a in 0..after.ids.size {
      every b in 0..a { after.ids[a] != after.ids[b] }
    }
}

spec fn is_placed(after: Outcome, at: Id, place: Place) -> Bool {
  is_well_named(after)
    and root < at < after.ids.size
    and after.ids[after.tree.parents[at]] == place.parent
    and after.tree.index_in_parent(at) == place.index
    and after.tree.row(at).field == place.field
}

// Whether the outcome is as one edit says.
spec fn has_effect(before: Tree, step: Edit, after: Outcome) -> Bool {
  is_well_named(after) and match step {
    :insert(node, kind, value, place) => not is_old(before, node) and any at, id in after.ids {
      id == node
        and after.tree.row(at).kind == kind
        and after.tree.row(at).value == value
        and is_placed(after, at, place)
    }
    :delete(node) => is_old(before, node) and not after.ids.has(node)
    :move(node, place) => is_old(before, node)
      and any at, id in after.ids { id == node and is_placed(after, at, place) }
    :change(node, value) => is_old(before, node)
      and any at, id in after.ids { id == node and after.tree.row(at).value == value }
  }
}

// Whether one node of the outcome is as it was, apart from what an edit says.
spec fn is_explained(before: Tree, edits: [Edit], after: Outcome, at: Id) -> Bool {
  if not is_well_named(after) or not 0 <= at < after.ids.size { return false }

  id = after.ids[at]
  if not is_old(before, id) { return inserts(edits, id) }

  has_old_place = after.ids[after.tree.parents[at]] == before.parents[id]
    and after.tree.row(at).field == before.row(id).field
  after.tree.row(at).kind == before.row(id).kind
    and (after.tree.row(at).value == before.row(id).value or changes(edits, id))
    and (has_old_place or moves(edits, id))
}

spec fn loses_only_deleted(before: Tree, edits: [Edit], ids: [Id]) -> Bool {
  every id in 0..before.nodes.size { ids.has(id) or deletes(edits, id) }
}

spec fn stays(before: Tree, edits: [Edit], id: Id) -> Bool {
  is_old(before, id) and not moves(edits, id)
}

// Whether the siblings that stay are in their old order, among the nodes before `end`.
spec fn keeps_order(before: Tree, edits: [Edit], after: Outcome, end: Int) -> Bool {
  is_well_named(after) and end <= after.ids.size and every right in 1..end {
    every left in 1..right {
      if after.tree.parents[left] == after.tree.parents[right]
          and stays(before, edits, after.ids[left])
          and stays(before, edits, after.ids[right]) {
        after.ids[left] < after.ids[right]
      }
    }
  }
}

// What it means that applying the edits gives this outcome: each edit has its effect, and nothing
// else comes, goes, changes or moves.
pub spec fn gives(before: Tree, edits: [Edit], after: Outcome) -> Bool {
  is_well_named(after)
    and every step in edits { has_effect(before, step, after) }
    and loses_only_deleted(before, edits, after.ids)
    and every at in 0..after.ids.size { is_explained(before, edits, after, at) }
    and keeps_order(before, edits, after, after.ids.size)
}

// The nodes that each kind of edit is made to.
data Touched {
  inserted: Set<Id> = Set(),
  deleted: Set<Id> = Set(),
  moved: Set<Id> = Set(),
  changed: Set<Id> = Set(),
}

spec fn records(touched: Touched, edits: [Edit]) -> Bool {
  every id: Id { touched.inserted.has(id) == inserts(edits, id) }
    and every id: Id { touched.deleted.has(id) == deletes(edits, id) }
    and every id: Id { touched.moved.has(id) == moves(edits, id) }
    and every id: Id { touched.changed.has(id) == changes(edits, id) }
}

// Returns none if a node has two edits of one kind.
fn touched_by(edits: [Edit]) -> Touched? {
  claim if result is some(touched) { records(touched, edits) }

  var touched = Touched {}
  for at, step in edits {
    invariant records(touched, edits[..at])

    is_first = match step {
      :insert(node, _, _, _) => touched.inserted.add(node)
      :delete(node) => touched.deleted.add(node)
      :move(node, _) => touched.moved.add(node)
      :change(node, _) => touched.changed.add(node)
    }

    if not is_first { return none }
  }

  touched
}

spec fn locates(positions: Map<Id, Id>, ids: [Id]) -> Bool {
  every at, id in ids { positions.get(id) == at }
    and every id, at in positions { 0 <= at < ids.size and ids[at] == id }
}

// Maps each id to its node, or returns none if two nodes have one id.
fn positions_of(ids: [Id]) -> Map<Id, Id>? {
  claim if result is some(positions) { locates(positions, ids) and has_no_repeats(ids) }

  var positions = Map<Id, Id>()
  for at, id in ids {
    if positions.has(id) { return none }
    positions[id] = at
  }

  positions
}

fn Outcome.has_in_place(self, at: Id, place: Place) -> Bool {
  at != root
    and @ids[@tree.parent(at)] == place.parent
    and @tree.index_in_parent(at) == place.index
    and @tree.row(at).field == place.field
}

fn check_effect(before: Tree, step: Edit, after: Outcome, positions: Map<Id, Id>) -> Bool {
  proved require is_well_named(after) and locates(positions, after.ids)

  claim result == has_effect(before, step, after)

  match step {
    :insert(node, kind, value, place) => not before.has(node)
      and positions.get(node) is some(at)
      and after.tree.row(at).kind == kind
      and after.tree.row(at).value == value
      and after.has_in_place(at, place)
    :delete(node) => before.has(node) and not positions.has(node)
    :move(node, place) =>
      before.has(node) and positions.get(node) is some(at) and after.has_in_place(at, place)
    :change(node, value) =>
      before.has(node) and positions.get(node) is some(at) and after.tree.row(at).value == value
  }
}

fn check_survivors(
  before: Tree,
  edits: ProofOnly<[Edit]>,
  touched: Touched,
  ids: ProofOnly<[Id]>,
  positions: Map<Id, Id>,
) -> Bool {
  proved require records(touched, edits) and locates(positions, ids)

  claim if result { loses_only_deleted(before, edits, ids) }

  for id in 0..before.size() {
    if not positions.has(id) and not touched.deleted.has(id) { return false }
  }

  true
}

fn check_node(
  before: Tree,
  edits: ProofOnly<[Edit]>,
  touched: Touched,
  after: Outcome,
  at: Id,
) -> Bool {
  proved require is_well_named(after) and records(touched, edits)

  claim result == is_explained(before, edits, after, at)

  id = after.ids[at]
  if not before.has(id) { return touched.inserted.has(id) }

  old_row = before.row(id)
  new_row = after.tree.row(at)
  if new_row.kind != old_row.kind { return false }
  if new_row.value != old_row.value and not touched.changed.has(id) { return false }

  touched.moved.has(id)
    or (after.ids[after.tree.parent(at)] == before.parent(id) and new_row.field == old_row.field)
}

fn check_order(before: Tree, edits: ProofOnly<[Edit]>, touched: Touched, after: Outcome) -> Bool {
  proved require is_well_named(after) and records(touched, edits)

  claim if result { keeps_order(before, edits, after, after.ids.size) }

  var last_children = List.filled(after.ids.size, root)
  for at in 1..after.ids.size {
    invariant last_children.size == after.ids.size and keeps_order(before, edits, after, at)
    invariant every done in 1..at {
      if stays(before, edits, after.ids[done]) {
        after.ids[done] <= last_children[after.tree.parents[done]]
      }
    }

    id = after.ids[at]
    if not before.has(id) or touched.moved.has(id) { continue }
    parent = after.tree.parent(at)
    if id <= last_children[parent] { return false }
    last_children[parent] = id
  }

  true
}

// Whether applying the edits gives this outcome. It also refuses an edit that's listed twice.
pub fn check(before: Tree, edits: [Edit], after: Outcome) -> Bool {
  claim if result { gives(before, edits, after) }

  if after.ids.size != after.tree.size() or after.ids[root] != root { return false }
  positions = positions_of(after.ids) else return false
  touched = touched_by(edits) else return false
  for at, step in edits {
    invariant every done in 0..at { has_effect(before, edits[done], after) }

    if not check_effect(before, step, after, positions) { return false }
  }

  if not check_survivors(before, proof_only(edits), touched, proof_only(after.ids), positions) {
    return false
  }

  for at in 0..after.ids.size {
    invariant every done in 0..at { is_explained(before, edits, after, done) }

    if not check_node(before, proof_only(edits), touched, after, at) { return false }
  }

  check_order(before, proof_only(edits), touched, after)
}
