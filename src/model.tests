// Applies edits in the plainest way. The tests compare it with the check in edits.stet.
import ./edits { Edit, Place }
import ./syntax { Row }
import ./tree { Id, Tree, root }

data Draft {
  field: Text,
  kind: Text,
  value: Text,
  staying: List<Id> = [],
  arriving: List<(Size, Id)> = [],
}

// Returns none if two nodes want one place, or a place is past the end.
fn Draft.children(self) -> List<Id>? {
  var children = List<Id>(), used = 0
  for (index, node) in @arriving.sorted() {
    gap = index - children.size
    children.extend(try @staying.slice(used, used + gap))
    children.push(node)
    used += gap
  }

  children.extend(@staying[used..])
  children
}

// Returns the rows of the edited tree, or none if the edits don't make a tree. This never sees the
// new tree, so it can't supply anything that the edits left out.
pub fn apply(tree: Tree, edits: [Edit]) -> List<Row>? { (try apply_with_ids(tree, edits)).0 }

// Also returns the id by which the edits know each row.
pub fn apply_with_ids(tree: Tree, edits: [Edit]) -> (List<Row>, List<Id>)? {
  var drafts = Map<Id, Draft>()
  for id, node in tree.nodes {
    drafts[id] = Draft { field: node.row.field, kind: node.row.kind, value: node.row.value }
  }

  var leaving = Set<Id>(), changed = Set<Id>(), arrivals = List<(Id, Place)>()
  for step in edits {
    if step is :delete(node) | :move(node, _) {
      if not root < node < tree.size() or leaving.has(node) { return none }
      leaving.add(node)
    }

    match step {
      :insert(node, kind, value, place) => {
        if 0 <= node < tree.size() or drafts.has(node) { return none }
        drafts[node] = Draft { field: place.field, kind, value }
        arrivals.push((node, place))
      }
      :delete(node) => _ = drafts.swap_remove(node)
      :move(node, place) => {
        drafts[node].field = place.field
        arrivals.push((node, place))
      }
      :change(node, value) => {
        if not 0 <= node < tree.size() or changed.has(node) { return none }
        changed.add(node)
        edit draft = drafts.get(node) else return none
        draft.value = value
      }
    }
  }

  if changed.any(node => not drafts.has(node)) { return none }
  for (node, place) in arrivals {
    edit parent = drafts.get(place.parent) else return none
    parent.arriving.push((place.index, node))
  }

  for node in 1..tree.size() {
    if leaving.has(node) { continue }
    edit parent = drafts.get(tree.parent(node)) else return none
    parent.staying.push(node)
  }

  rows_of(drafts)
}

// Every node but the root has one parent, so this ends. It misses any node that's in a cycle.
fn rows_of(drafts: Map<Id, Draft>) -> (List<Row>, List<Id>)? {
  var rows = List<Row>(), ids = List<Id>(), pending: List<(Id, Size)> = [(root, 0)]
  while pending.pop() is some((node, depth)) {
    draft = drafts[node]
    rows.push(Row { depth, field: draft.field, kind: draft.kind, value: draft.value })
    ids.push(node)
    children = try draft.children()
    for child in reverse children { pending.push((child, depth + 1)) }
  }

  if rows.size == drafts.size { (rows, ids) } else { none }
}
