// Finds the branches that were spliced into a chain or out of it. In a tree, an `elif` is inside
// the branch before it, but to a reader, one branch can come, go or move and leave the rest in
// place.
//
// A branch that keeps its place is an *anchor*.
import ./matching { Matching }
import ./rising { Item }
import ./tree { Id, Tree }
import ./versions { Versions }

// Maps each spliced branch of a tree to the last anchor before it, or else to its chain's first.
pub type Splices = Map<Id, Id>

// Returns those of the old tree and of the new one.
pub fn find(versions: Versions, matching: Matching) -> (Splices, Splices) {
  pairs = reordered(versions, matching)
  (
    find_in(versions.before.tree, versions.after.tree, matching.in_after, Set.of(pairs.keys())),
    find_in(versions.after.tree, versions.before.tree, matching.in_before, Set.of(pairs.values())),
  )
}

// Maps the branches that changed places in their chain to their partners. As with statements, the
// fewest move, and then the smallest.
fn reordered(versions: Versions, matching: Matching) -> Map<Id, Id> {
  tree = versions.before.tree
  var moved = Map<Id, Id>()
  for head in tree.heads_with_elifs() {
    pairs = tree.chain(head).filter_map(id => matching.in_after[id].map(partner => (id, partner)))
    for _, group in pairs.group_by(((_, partner)) => versions.after.tree.chain_head(partner)) {
      items = group.map(((id, partner)) => {
        Item { position: partner, weight: rising.weight(tree.branch_end(id) - id, group.size) }
      })

      staying = Set.of(rising.heaviest(items))
      for index, (id, partner) in group {
        if not staying.has(index) { moved[id] = partner }
      }
    }
  }

  moved
}

fn find_in(tree: Tree, other: Tree, partners: [Id?], reordered_ids: Set<Id>) -> Splices {
  var splices = Splices()
  for head in tree.heads_with_elifs() {
    branches = tree.chain(head)
    var anchor = branches.first_where(id => partners[id] is not none and not reordered_ids.has(id))
      else continue
    last_parts = last_part_by_chain(tree, other, partners, branches)
    for id in branches {
      anchor_partner = partners[anchor] else panic("an anchor is matched")
      home = other.chain_head(anchor_partner)
      is_spliced = match partners[id] {
        none => not wraps_else(tree, other, partners, id, anchor_partner)
        some(partner) => {
          // If what follows it left too, the chain was split in two.
          has_left_alone = not home <= partner < other.end(home) and last_parts[home] > id
          reordered_ids.has(id) or has_left_alone
        }
      }

      if is_spliced { splices[id] = anchor } else if partners[id] is not none { anchor = id }
    }
  }

  splices
}

// For each chain of the other tree, by its head, returns the last of this chain's branches and
// `else` statements that's part of it there.
fn last_part_by_chain(tree: Tree, other: Tree, partners: [Id?], branches: [Id]) -> Map<Id, Id> {
  var last_parts = Map<Id, Id>()
  for id in branches {
    if partners[id] is some(partner) { last_parts[other.chain_head(partner)] = id }
  }

  for id in tree.else_part(branches[branches.size - 1]) {
    if partners[id] is some(partner) and other.row(partner).field == "orelse" {
      last_parts[other.chain_head(other.parent(partner))] = id
    }
  }

  last_parts
}

// Whether a last branch holds code from the `else` of a branch in the other tree, which thus gained
// a condition.
fn wraps_else(tree: Tree, other: Tree, partners: [Id?], id: Id, other_branch: Id) -> Bool {
  if tree.next_branch(id) is not none { return false }

  else_start = other.branch_end(other_branch)
  partners[id..tree.branch_end(id)].any(
    partner => partner is some(at) and else_start <= at < other.end(other_branch)
  )
}
