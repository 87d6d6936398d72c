// Finds the branches that were spliced into a chain or out of it. In a tree, an `elif` is inside
// the branch before it, but to a reader, one branch can come or go and leave the rest in place.
//
// A branch that keeps its place is an *anchor*.
import ./tree { Id, Tree }

// Maps each spliced branch of a tree to the last anchor before it, or else to its chain's first.
pub type Splices = Map<Id, Id>

pub fn find(tree: Tree, other: Tree, partners: [Id?]) -> Splices {
  var splices = Splices()
  for head in tree.heads_with_elifs() {
    branches = tree.chain(head)
    var anchor = branches.first_where(id => partners[id] is not none) else continue
    for id in branches {
      if partners[id] is not none {
        anchor = id
      } else if not wraps_else(tree, other, partners, id, anchor) {
        splices[id] = anchor
      }
    }
  }

  splices
}

// Whether a last branch holds code from the other version's `else`, which thus gained a condition.
fn wraps_else(tree: Tree, other: Tree, partners: [Id?], id: Id, anchor: Id) -> Bool {
  partner = partners[anchor] else panic("an anchor is matched")
  else_start = other.branch_end(partner)
  tree.next_branch(id) is none
    and partners[id..tree.branch_end(id)].any(
      inner => inner is some(at) and else_start <= at < other.end(partner)
    )
}
