// Works out from a matching which nodes stayed in place, and what came or went around them.
//
// A node's *holder* is its nearest matched ancestor. A matched node *stays* if it has the same
// holder in both trees, is under the same field of it, and keeps its order among the others that
// stay. Otherwise it *moved*. So a statement that's wrapped in a new `if` stays. One that's in a
// *clause* of that `if`, such as its `else`, has moved, since the heading says nothing of it.
//
// A branch that was spliced into a chain or out of it holds just its condition and its own body.
// What's in its `else` are its *followers*, which count as its siblings here.
import ./matching { Matching }
import ./rising { Item }
import ./splices { Splices }
import ./tree { Id, Tree, root }
import ./versions { Versions }

// One of the two trees, and what became of its nodes.
pub type Side {
  pub readonly tree: read Tree,
  pub readonly partners: [Id?],
  pub readonly stays: List<Bool>,
  pub readonly splices: Splices,
  seats: List<Id>,  // for a follower, the spliced branch whose parent and field it has, or itself
  limbs: List<Id>,  // for each node, the child of its holder that it's under, or itself
  in_clause: List<Bool>,  // whether it's in an `else` or another clause of a block below its holder
}

pub data Alignment { before: Side, after: Side }

// An unmatched child of a matched node, along with all that it reaches through unmatched nodes.
// A spliced branch is always a fragment of its own, and so is a block around nodes that stay.
pub data Fragment {
  top: Id,
  nodes: List<Id>,
  kept: List<Id>,              // the nodes that stay, and that it's around
  children: List<Id> = [],     // those of them that aren't in an inner fragment
  inner: List<Fragment> = [],  // the fragments just inside it
  previous: Id?,               // the last node before it that stays under the same holder
}

fn Side.new(tree: read Tree, partners: [Id?], take spliced: Splices) -> Side {
  var seats = List.filled(tree.size(), root), limbs = List.filled(tree.size(), root)
  var in_clause = List.filled(tree.size(), false)
  for id in 1..tree.size() {
    is_follower = spliced.has(tree.parent(id)) and tree.row(id).field == "orelse"
    seats[id] = if is_follower { seats[tree.parent(id)] } else { id }
    parent = tree.parent(seats[id])
    limbs[id] = if partners[parent] is none { limbs[parent] } else { id }
    is_outside_body = tree.is_statement(id) and tree.row(seats[id]).field != "body"
    in_clause[id] = partners[parent] is none and (in_clause[parent] or is_outside_body)
  }

  stays = List.filled(tree.size(), false)
  Side { tree, partners, stays, splices: spliced, seats, limbs, in_clause }
}

pub fn Side.is_follower(self, id: Id) -> Bool { @seats[id] != id }

// These three are like the tree's, but with followers taken out of their spliced branches.
pub fn Side.parent(self, id: Id) -> Id { @tree.parent(@seats[id]) }

pub fn Side.field(self, id: Id) -> Str { @tree.row(@seats[id]).field }

fn Side.end(self, id: Id) -> Id {
  if @splices.has(id) { @tree.branch_end(id) } else { @tree.end(id) }
}

// Returns a spliced branch's followers that stay. In the tree itself, they change parents.
pub fn Side.staying_followers(self, id: Id) -> List<Id> {
  if @splices.has(id) { @tree.else_part(id).filter(follower => @stays[follower]) } else { [] }
}

pub fn Side.partner(self, id: Id) -> Id { @partners[id] else panic("the node is matched") }

// Returns the matched nodes that this one holds.
pub fn Side.held_by(self, holder: Id) -> List<Id> {
  var held = List<Id>(), id = holder + 1
  end = @end(holder)
  while id < end {
    if @partners[id] is none {
      id += 1
    } else {
      held.push(id)
      id = @end(id)
    }
  }

  held
}

// Returns the nodes that stay, and that an unmatched one is around. An `elif` answers for its own.
pub fn Side.kept_in(self, top: Id) -> List<Id> {
  var kept = List<Id>(), id = top + 1
  end = @end(top)
  while id < end {
    if @stays[id] { kept.push(id) }
    id = if @partners[id] is none and not @tree.is_elif(id) { id + 1 } else { @end(id) }
  }

  kept
}

fn Side.fragment_at(self, top: Id, previous: Id?) -> Fragment {
  var fragment = Fragment { top, nodes: [top], kept: @kept_in(top), previous }, id = top + 1
  end = @end(top)
  while id < end {
    if @partners[id] is not none {
      if @stays[id] { fragment.children.push(id) }
      id = @end(id)
    } else if @splices.has(id) or (@tree.is_block(id) and not @kept_in(id).is_empty()) {
      fragment.inner.push(@fragment_at(id, previous))
      id = @end(id)
    } else {
      fragment.nodes.push(id)
      id += 1
    }
  }

  fragment
}

pub fn Side.fragments_under(self, holder: Id) -> List<Fragment> {
  var fragments = List<Fragment>(), previous: Id? = none, top = holder + 1
  end = @end(holder)
  while top < end {
    if @partners[top] is none {
      fragment = @fragment_at(top, previous)
      previous = fragment.kept.last() else previous
      fragments.push(fragment)
    } else if @stays[top] {
      previous = top
    }

    top = @end(top)
  }

  fragments
}

// Whether a node would stay, if it kept its order.
fn Alignment.can_stay(self, id: Id) -> Bool {
  partner = @before.partner(id)
  if @before.splices.has(id) or @after.splices.has(partner) { return false }
  if @before.in_clause[id] or @after.in_clause[partner] { return false }

  before_limb = @before.limbs[id]
  after_limb = @after.limbs[partner]

  // A function that gains or loses a class around it has moved, even if it's on the same lines.
  has_same_parent = before_limb == id and after_limb == partner
  if @before.tree.category(id) == :definition and not has_same_parent { return false }

  @before.partners[@before.parent(before_limb)] == @after.parent(after_limb)
    and @before.field(before_limb) == @after.field(after_limb)
}

// As many nodes as possible stay. Where there's a choice, what moves is an intact definition, or
// failing that the smaller node. `count` is how many nodes compete.
fn weight(versions: Versions, before: Id, after: Id, count: Size) -> Int {
  is_intact =
    versions.before.tree.category(before) == :definition and versions.are_identical(before, after)
  rising.weight(versions.before.tree.subtree_size(before), count, is_preferred: not is_intact)
}

pub fn align(versions: read Versions, matching: read Matching) -> Alignment {
  (old_splices, new_splices) = splices.find(versions, matching)
  var alignment = Alignment {
    before: Side(versions.before.tree, matching.in_after, old_splices),
    after: Side(versions.after.tree, matching.in_before, new_splices),
  }

  for holder, partner in matching.in_after {
    if partner is none { continue }
    candidates = alignment.before.held_by(holder).filter(id => alignment.can_stay(id))
    items = candidates.map(id => {
      position = alignment.before.partner(id)
      Item { position, weight: weight(versions, id, position, candidates.size) }
    })

    for index in rising.heaviest(items) {
      alignment.before.stays[candidates[index]] = true
      alignment.after.stays[items[index].position] = true
    }
  }

  alignment
}
