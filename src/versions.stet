// The two trees, with a number for each subtree, its *shape*. Two subtrees have the same shape just
// when they're identical, apart from which field of its parent each one fills.
import ./tree { Id, Tree, root }

pub type Shape = Int

pub type Versions {
  pub readonly before: Tree,
  pub readonly after: Tree,
  pub readonly before_shapes: List<Shape>,
  pub readonly after_shapes: List<Shape>,
}

// Numbers are handed out by a table and not by hashing, so different subtrees can't collide.
type Catalog { words: Map<Text, Int> = Map(), shapes: Map<List<Int>, Shape> = Map() }

fn Catalog.word(edit self, word: Str) -> Int {
  next = @words.size
  @words.get_or_insert(word, next)
}

// Returns the shapes of a subtree's nodes, for which the hidden names are all alike.
fn Catalog.shapes_of(
  edit self,
  tree: Tree,
  top: Id = root,
  hidden: Set<Text> = Set(),
) -> List<Shape> {
  var shapes = List.filled(tree.subtree_size(top), 0)
  for id in reverse top..tree.end(top) {
    row = tree.row(id)
    is_hidden = tree.has_name(id) and hidden.has(row.value)
    var key: List<Int> = [@word(row.kind), if is_hidden { -1 } else { @word(row.value) }]
    for child in tree.children(id) {
      key.extend([@word(tree.row(child).field), shapes[child - top]])
    }

    next = @shapes.size
    shapes[id - top] = @shapes.get_or_insert(key, next)
  }

  shapes
}

fn names_in(tree: Tree, top: Id) -> Set<Text> {
  var names = Set<Text>()
  for id in top..tree.end(top) {
    if tree.has_name(id) { names.add(tree.row(id).value) }
  }

  names
}

pub fn Versions.new(take before: Tree, take after: Tree) -> Versions {
  var catalog = Catalog {}
  before_shapes = catalog.shapes_of(before)
  after_shapes = catalog.shapes_of(after)
  Versions { before, after, before_shapes, after_shapes }
}

pub fn Versions.are_identical(self, before: Id, after: Id) -> Bool {
  @before_shapes[before] == @after_shapes[after]
}

// Returns the shapes in two subtrees, from their tops on, as they'd be if the names that only one
// of them has were all the same.
pub fn Versions.shapes_without_renames(self, before: Id, after: Id) -> (List<Shape>, List<Shape>) {
  old_names = names_in(@before, before)
  new_names = names_in(@after, after)
  if old_names.has_all(new_names) or new_names.has_all(old_names) {
    return (@before_shapes[before..@before.end(before)], @after_shapes[after..@after.end(after)])
  }

  var catalog = Catalog {}
  old_shapes = catalog.shapes_of(@before, before, old_names.difference(new_names))
  (old_shapes, catalog.shapes_of(@after, after, new_names.difference(old_names)))
}
