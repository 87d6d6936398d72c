// Works out from a matching which nodes stayed in place, and what came or went around them.
//
// A node's *holder* is its nearest matched ancestor. A matched node *stays* if it has the same
// holder in both trees, is under the same field of it, and keeps its order among the others that
// stay. Otherwise it *moved*. So a statement that's wrapped in a new `if` stays.
import ./chain { Link }
import ./matching { Matching }
import ./tree { Id, Tree, root }
import ./versions { Versions }

// One of the two trees, and what became of its nodes.
pub type Side {
  pub readonly tree: read Tree,
  pub readonly partners: [Id?],
  pub readonly stays: List<Bool>,
  branches: List<Id>,  // for each node, the child of its holder that it's under, or itself
}

pub data Alignment { before: Side, after: Side }

// An unmatched child of a matched node, along with all that it reaches through unmatched nodes.
pub data Fragment {
  top: Id,
  nodes: List<Id>,
  kept: List<Id>,  // the nodes just below it that stay
  previous: Id?,   // the last node before it that stays under the same holder
}

fn Side.new(tree: read Tree, partners: [Id?]) -> Side {
  var branches = List.filled(tree.size(), root)
  for id in 1..tree.size() {
    parent = tree.parent(id)
    branches[id] = if partners[parent] is none { branches[parent] } else { id }
  }

  Side { tree, partners, stays: List.filled(tree.size(), false), branches }
}

pub fn Side.partner(self, id: Id) -> Id { @partners[id] else panic("the node is matched") }

// Returns the matched nodes that this one holds.
pub fn Side.held_by(self, holder: Id) -> List<Id> {
  var held = List<Id>(), id = holder + 1
  while id < @tree.end(holder) {
    if @partners[id] is none {
      id += 1
    } else {
      held.push(id)
      id = @tree.end(id)
    }
  }

  held
}

pub fn Side.fragments_under(self, holder: Id) -> List<Fragment> {
  var fragments = List<Fragment>(), previous: Id? = none
  for top in @tree.children(holder) {
    if @partners[top] is not none {
      if @stays[top] { previous = top }
      continue
    }

    var fragment = Fragment { top, nodes: [], kept: [], previous }, id = top
    while id < @tree.end(top) {
      if @partners[id] is none {
        fragment.nodes.push(id)
        id += 1
      } else {
        if @stays[id] { fragment.kept.push(id) }
        id = @tree.end(id)
      }
    }

    previous = fragment.kept.last() else previous
    fragments.push(fragment)
  }

  fragments
}

// Whether a node would stay, if it kept its order.
fn Alignment.can_stay(self, id: Id) -> Bool {
  partner = @before.partner(id)
  before_branch = @before.branches[id]
  after_branch = @after.branches[partner]

  // A function that gains or loses a class around it has moved, even if it's on the same lines.
  has_same_parent = before_branch == id and after_branch == partner
  if @before.tree.category(id) == :definition and not has_same_parent { return false }

  @before.partners[@before.tree.parent(before_branch)] == @after.tree.parent(after_branch)
    and @before.tree.row(before_branch).field == @after.tree.row(after_branch).field
}

// As many nodes as possible stay. Where there's a choice, what moves is an intact definition, or
// failing that the smaller node. `count` is how many nodes compete.
fn weight(versions: Versions, before: Id, after: Id, count: Size) -> Int {
  is_intact =
    versions.before.category(before) == :definition and versions.are_identical(before, after)
  magnitude = u64(versions.before.subtree_size(before)).bit_width()
  128 * count + magnitude + if is_intact { 0 } else { 64 }
}

pub fn align(versions: read Versions, matching: read Matching) -> Alignment {
  var alignment = Alignment {
    before: Side(versions.before, matching.in_after),
    after: Side(versions.after, matching.in_before),
  }

  for holder, partner in matching.in_after {
    if partner is none { continue }
    candidates = alignment.before.held_by(holder).filter(id => alignment.can_stay(id))
    links = candidates.map(id => {
      position = alignment.before.partner(id)
      Link { position, weight: weight(versions, id, position, candidates.size) }
    })

    for index in chain.heaviest_rising(links) {
      alignment.before.stays[candidates[index]] = true
      alignment.after.stays[links[index].position] = true
    }
  }

  alignment
}
