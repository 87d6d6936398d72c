// Decides which nodes of two folders' trees go together. Both have their files in the same order.
//
// A *transfer* is a top-level function or class that moved to another file. Those are found first,
// so that what's left of each file can't be taken for them.
import ./matcher
import ./matching { Matching }
import ./tree { FileIndex, Id, Tree, root }
import ./versions { Shape, Versions }

// Returns a node and all that it reaches through unmatched ones.
fn free_part(tree: Tree, partners: [Id?], top: Id) -> List<Id> {
  [top] + matcher.free_nodes(tree, partners, tree.children(top))
}

// Matches what's free below two nodes that are paired, as if that were all there is to compare.
fn match_below(edit matching: Matching, versions: Versions, before: Id, after: Id) {
  old_ids = free_part(versions.before, matching.in_after, before)
  new_ids = free_part(versions.after, matching.in_before, after)
  parts = Versions(versions.before.excerpt(old_ids), versions.after.excerpt(new_ids))
  for at, partner in matcher.match_trees(parts).in_after {
    if partner is some(other) { matching.pair(old_ids[at], new_ids[other]) }
  }
}

// Returns the definitions among a file's statements that its other version has too few copies of.
// Of several copies, that's never one of those that are in their old places.
fn spare_definitions(tree: Tree, shapes: [Shape], statements: [Id], others: [Shape]) -> List<Id> {
  own = statements.map(id => shapes[id])
  var surplus = Map<Shape, Int>()
  for shape in own { surplus.increment(shape) }
  for shape in others { surplus.get_or_insert(shape, 0) -= 1 }

  in_place = Set.of(matcher.same_items(own, others).map(((at, _)) => at))
  var spare = List<Id>()
  for at, id in statements {
    if tree.category(id) == :definition and not in_place.has(at) and surplus[own[at]] > 0 {
      surplus[own[at]] -= 1
      spare.push(id)
    }
  }

  spare
}

fn pair_whole(edit matching: Matching, versions: Versions, before: Id, after: Id) {
  for offset in 0..versions.before.subtree_size(before) {
    matching.pair(before + offset, after + offset)
  }
}

fn pair_intact_transfers(edit matching: Matching, versions: Versions, old_order: [FileIndex]) {
  var departures = List<List<Id>>(), arrivals = Map<Shape, Deque<Id>>()
  for file, module in versions.before.modules {
    olds = versions.before.children(module)
    news = versions.after.children(versions.after.modules[file])
    old_shapes = olds.map(id => versions.before_shapes[id])
    new_shapes = news.map(id => versions.after_shapes[id])
    departures.push(spare_definitions(versions.before, versions.before_shapes, olds, new_shapes))
    for id in spare_definitions(versions.after, versions.after_shapes, news, old_shapes) {
      arrivals.get_or_insert(versions.after_shapes[id], Deque()).push_back(id)
    }
  }

  for before in old_order.flat_map(file => departures[file]) {
    edit copies = arrivals.get(versions.before_shapes[before]) else continue
    if copies.pop_front() is some(after) { pair_whole(edit matching, versions, before, after) }
  }
}

// `old_order` has the files in the order of their old paths.
pub fn match_files(versions: Versions, old_order: [FileIndex]) -> Matching {
  var matching = Matching(versions.before.size(), versions.after.size())
  matching.pair(root, root)
  pair_intact_transfers(edit matching, versions, old_order)
  for file, module in versions.before.modules {
    matching.pair(module, versions.after.modules[file])
    match_below(edit matching, versions, module, versions.after.modules[file])
  }

  matching
}
