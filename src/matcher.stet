// Decides which nodes of the two trees go together. Any matching of nodes of the same kind gives
// correct edits, so what's here only affects how short and natural the account is.
import ./matching { Matching }
import ./tree { Id, Tree, root }
import ./versions { Shape, Versions }

// Smaller pieces of code turn up in unrelated places by chance.
const min_statement_size = 5
const min_expression_size = 12

type Matcher { versions: read Versions, matching: Matching }

pub fn match_trees(versions: Versions) -> Matching {
  var matcher = Matcher {
    versions,
    matching: Matching(versions.before.size(), versions.after.size()),
  }

  matcher.matching.pair(root, root)
  matcher.pair_unique_subtrees()
  matcher.matching
}

// Whether finding this subtree somewhere else means that it moved there.
fn is_distinctive(tree: Tree, id: Id) -> Bool {
  match tree.category(id) {
    :definition => true
    :statement => tree.subtree_size(id) >= min_statement_size
    :identifier | :other => tree.subtree_size(id) >= min_expression_size
  }
}

fn Matcher.pair_identical(edit self, before: Id, after: Id) {
  for offset in 0..@versions.before.subtree_size(before) {
    @matching.pair(before + offset, after + offset)
  }
}

// Maps each shape to its node, or to none if several have it.
fn unique_nodes(shapes: [Shape]) -> Map<Shape, Id?> {
  var nodes = Map<Shape, Id?>()
  for id, shape in shapes {
    nodes[shape] = if nodes.has(shape) { none } else { id }
  }

  nodes
}

// Pairs the subtrees that occur once in each tree, outermost first.
fn Matcher.pair_unique_subtrees(edit self) {
  before_nodes = unique_nodes(@versions.before_shapes)
  after_nodes = unique_nodes(@versions.after_shapes)
  for before in 1..@versions.before.size() {
    shape = @versions.before_shapes[before]
    if before_nodes[shape] is none or not is_distinctive(@versions.before, before) { continue }
    if after_nodes.get(shape) is some(some(after)) and @matching.are_free(before, after) {
      @pair_identical(before, after)
    }
  }
}
