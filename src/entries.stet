// Derives the edits from an alignment, grouped as a reader would see them.
import ./alignment { Alignment, Fragment, Side }
import ./edits { Edit, Place }
import ./lists
import ./matching { Matching }
import ./syntax { Lines }
import ./tree { FileIndex, Id, Tree }

// The numbers count statements inside the code, since a report only quotes a block's heading. They
// leave out an inner block that has an entry of its own, and what that one counts.
pub type Action =
  | inserted
  | deleted
  | wrapped(added: Size)      // new code was inserted around code that stays
  | unwrapped(dropped: Size)  // the code around what stays was deleted
  | replaced(kept: Size, dropped: Size, added: Size)
  | reordered  // it moved within one field of one parent, or within one chain
  | moved
  | changed
  | renamed(missed: Id?)  // `missed` is a node of the new tree that still has the old name

// What an entry points to in one version. Code that isn't in that version has no nodes there, and
// has the line that it would follow. A rename has the file and the line of its first node.
pub data Site {
  nodes: List<Id>,
  file: FileIndex,
  lines: Lines,
  start: Id,                // orders the sites that start on one line
  is_branch: Bool = false,  // whether it's one branch of a chain, without those that follow it
}

// One line of the account, and the edits that it stands for.
pub data Entry { action: Action, before: Site, after: Site, edits: List<Edit> }

pub fn site_of(tree: Tree, nodes: [Id]) -> Site {
  require not nodes.is_empty()

  first = nodes.map(id => tree.nodes[id].lines.first).min() else panic("there's a node")
  last = nodes.map(id => tree.nodes[id].lines.last).max() else panic("there's a node")
  Site { nodes, file: tree.file_of(nodes[0]), lines: Lines { first, last }, start: nodes[0] }
}

fn site_of_node(side: Side, id: Id) -> Site {
  site = site_of(side.tree, [id])
  if not side.splices.has(id) { return site }
  Site { ..site, lines: side.tree.branch_lines(id), is_branch: true }
}

fn site_of_value(tree: Tree, id: Id) -> Site {
  node = tree.nodes[id]
  lines = if tree.has_name(id) {
    Lines { first: node.name_line, last: node.name_line }
  } else {
    node.lines
  }

  Site { nodes: [id], file: tree.file_of(id), lines, start: id }
}

// Returns where a fragment of one tree would be in the other.
fn site_in(other: Tree, side: Side, fragment: Fragment) -> Site {
  if not fragment.kept.is_empty() {
    return site_of(other, fragment.kept.map(id => side.partner(id)))
  }

  (line, start) = if side.splices.get(fragment.top) is some(anchor) {
    neighbor = side.partner(anchor)
    if anchor < fragment.top {
      (other.branch_lines(neighbor).last, other.branch_end(neighbor))
    } else {
      head = other.chain_head(neighbor)
      (other.line_before(head), head)
    }
  } else {
    holder = side.partner(side.parent(fragment.top))
    previous = fragment.previous.map(id => side.partner(id))
    (
      other.line_to_follow(holder, side.field(fragment.top), previous),
      if previous is some(id) { other.end(id) } else { holder + 1 },
    )
  }

  // The start may be just past the end of its file.
  Site {
    nodes: [],
    file: other.file_of(start - 1),
    lines: Lines { first: line, last: line },
    start,
  }
}

// Returns the id by which edits refer to a node of the new tree.
fn edit_id(alignment: Alignment, after: Id) -> Id {
  alignment.after.partners[after] else (alignment.before.tree.size() + after)
}

// The same, for all of its nodes.
pub fn edit_ids(matching: Matching) -> List<Id> {
  List.filled_by(
    matching.in_before.size,
    after => matching.in_before[after] else (matching.in_after.size + after),
  )
}

fn place_of(alignment: Alignment, after: Id) -> Place {
  tree = alignment.after.tree
  parent = edit_id(alignment, tree.parent(after))
  Place { parent, index: tree.index_in_parent(after), field: tree.row(after).field }
}

fn move_to(alignment: Alignment, after: Id) -> Edit {
  :move(alignment.after.partner(after), place_of(alignment, after))
}

// Moves the nodes that stay, but that have a new node or a spliced branch as their new parent.
fn moves_into(alignment: Alignment, top: Id, kept: [Id]) -> List<Edit> {
  side = alignment.after
  (kept.filter(id => not side.is_follower(id)) + side.staying_followers(top)).map(
    id => move_to(alignment, id)
  )
}

// Moves the nodes that stay, but that lose their old parent, unless `moves_into` moves them.
fn moves_out_of(alignment: Alignment, top: Id, kept: [Id]) -> List<Edit> {
  side = alignment.before
  (kept.filter(id => not side.is_follower(id)) + side.staying_followers(top)).filter_map(id => {
    after = side.partner(id)
    has_old_parent = alignment.after.partners[alignment.after.tree.parent(after)] is not none
    if has_old_parent and not alignment.after.is_follower(after) {
      move_to(alignment, after)
    } else {
      none
    }
  })
}

fn statements_inside(tree: Tree, fragment: Fragment) -> Size {
  fragment.nodes[1..].count(id => tree.is_statement(id))
}

fn insertion(alignment: Alignment, fragment: Fragment) -> Entry {
  tree = alignment.after.tree
  var edits = List<Edit>()
  for id in fragment.nodes {
    row = tree.row(id)
    edits.push(:insert(edit_id(alignment, id), row.kind, row.value, place_of(alignment, id)))
  }

  edits.append(moves_into(alignment, fragment.top, fragment.children))

  Entry {
    action: if fragment.kept.is_empty() {
      :inserted
    } else {
      :wrapped(statements_inside(tree, fragment))
    },
    before: site_in(alignment.before.tree, alignment.after, fragment),
    after: site_of_node(alignment.after, fragment.top),
    edits,
  }
}

fn deletion(alignment: Alignment, fragment: Fragment) -> Entry {
  edits = fragment.nodes.map(id => Edit.delete(id))
    + moves_out_of(alignment, fragment.top, fragment.children)
  Entry {
    action: if fragment.kept.is_empty() {
      :deleted
    } else {
      :unwrapped(statements_inside(alignment.before.tree, fragment))
    },
    before: site_of_node(alignment.before, fragment.top),
    after: site_in(alignment.after.tree, alignment.before, fragment),
    edits,
  }
}

fn replacement(alignment: Alignment, removed: Fragment, added: Fragment) -> Entry {
  Entry {
    action: :replaced(
      added.kept.count(id => alignment.after.tree.is_statement(id)),
      statements_inside(alignment.before.tree, removed),
      statements_inside(alignment.after.tree, added),
    ),
    before: site_of_node(alignment.before, removed.top),
    after: site_of_node(alignment.after, added.top),
    edits: deletion(alignment, removed).edits + insertion(alignment, added).edits,
  }
}

// Whether a node is still in the same field of the same parent, or a spliced branch in the same
// chain.
fn has_same_place(alignment: Alignment, before: Id, after: Id) -> Bool {
  old_side = alignment.before
  new_side = alignment.after
  if old_side.splices.get(before) is some(anchor) {
    return new_side.tree.chain_head(old_side.partner(anchor)) == new_side.tree.chain_head(after)
  }

  not new_side.splices.has(after)
    and old_side.partners[old_side.parent(before)] == new_side.parent(after)
    and old_side.field(before) == new_side.field(after)
}

fn movement(alignment: Alignment, after: Id) -> Entry {
  before = alignment.after.partner(after)
  var edits: List<Edit> = [move_to(alignment, after)]
  edits.append(moves_out_of(alignment, before, []) + moves_into(alignment, after, []))
  Entry {
    action: if has_same_place(alignment, before, after) { :reordered } else { :moved },
    before: site_of_node(alignment.before, before),
    after: site_of_node(alignment.after, after),
    edits,
  }
}

// A removed and an added fragment make a replacement if nothing else has the same slot. That's all
// the nodes that they keep, or else the gap that they fill.
type Slot = around(List<Id>) | gap(field: Text, previous: Id?) | end_of_chain

// Names nodes by the ids that `old_id` gives. One function in another's place doesn't replace it,
// and nor does a branch, unless it's all of an anchor's `else`.
fn slot_of(side: Side, fragment: Fragment, old_id: fn(Id) -> Id) -> Slot? {
  top = fragment.top
  if not fragment.kept.is_empty() { return :around(fragment.kept.map(id => old_id(id))) }
  if side.tree.category(top) == :definition { return none }
  if side.splices.get(top) is some(anchor) {
    is_whole_else = side.tree.parent(top) == anchor and side.tree.else_part(top).is_empty()
    return if is_whole_else { :end_of_chain } else { none }
  }

  :gap(side.field(top), fragment.previous.map(id => old_id(id)))
}

// Maps each slot that has just one fragment to that fragment's index.
fn by_slot(side: Side, fragments: [Fragment], old_id: fn(Id) -> Id) -> Map<Slot, Int> {
  indexes = List.filled_by(fragments.size, index => index)
  lists.unique_by(indexes, index => slot_of(side, fragments[index], old_id))
}

// Each fragment's entry comes before those of the ones inside it. An inner block can only replace
// another if the blocks around them did, since its row would otherwise come first in the file.
fn add_fragments(
  edit entries: List<Entry>,
  alignment: Alignment,
  removed: [Fragment],
  added: [Fragment],
) {
  removed_slots = by_slot(alignment.before, removed, id => id)
  added_slots = by_slot(alignment.after, added, id => alignment.after.partner(id))
  var replaced = Set<Int>(), replacing = Set<Int>()
  for (index, other) in lists.same_keys(removed_slots, added_slots) {
    entries.push(replacement(alignment, removed[index], added[other]))
    add_fragments(edit entries, alignment, removed[index].inner, added[other].inner)
    replaced.add(index)
    replacing.add(other)
  }

  for index, fragment in removed {
    if replaced.has(index) { continue }
    entries.push(deletion(alignment, fragment))
    add_fragments(edit entries, alignment, fragment.inner, [])
  }

  for index, fragment in added {
    if replacing.has(index) { continue }
    entries.push(insertion(alignment, fragment))
    add_fragments(edit entries, alignment, [], fragment.inner)
  }
}

// The entries of one action and one holder come together, in order.
pub fn derive(alignment: Alignment) -> List<Entry> {
  old_tree = alignment.before.tree
  new_tree = alignment.after.tree
  var entries = List<Entry>()
  for before, partner in alignment.before.partners {
    after = partner else continue
    if old_tree.row(before).value != new_tree.row(after).value {
      entries.push(Entry {
        action: :changed,
        before: site_of_value(old_tree, before),
        after: site_of_value(new_tree, after),
        edits: [:change(before, new_tree.row(after).value)],
      })
    }

    removed = alignment.before.fragments_under(before)
    add_fragments(edit entries, alignment, removed, alignment.after.fragments_under(after))
    for held in alignment.after.held_by(after) {
      if not alignment.after.stays[held] { entries.push(movement(alignment, held)) }
    }
  }

  entries
}
