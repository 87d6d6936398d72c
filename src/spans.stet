// The parts of two subtrees that differ, as the searches for a lone change report them.
import ./tree { Id, Tree }
import ./versions { Versions }

// The ids from `start` up to `end`.
pub data Span { start: Id, end: Id }

// Without these spans, the two subtrees have as many nodes, which go together in order.
pub data LeftOut { before: List<Span> = [], after: List<Span> = [] }

fn nodes_without(tree: Tree, top: Id, spans: [Span]) -> List<Id> {
  List
    .filled_by(tree.subtree_size(top), offset => top + offset)
    .filter(id => not spans.any(span => span.start <= id < span.end))
}

// Returns the pairs that the rest of the two subtrees make.
pub fn LeftOut.other_pairs(self, versions: Versions, before: Id, after: Id) -> List<(Id, Id)> {
  new_nodes = nodes_without(versions.after.tree, after, @after)
  var pairs = List<(Id, Id)>()
  for at, id in nodes_without(versions.before.tree, before, @before) {
    pairs.push((id, new_nodes[at]))
  }

  pairs
}
