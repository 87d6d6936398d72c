// The two trees, with a number for each subtree, its *shape*. Two subtrees have the same shape just
// when they're identical, apart from which field of its parent each one fills.
import ./tree { Id, Tree }

pub type Shape = Int

pub type Versions {
  pub readonly before: Tree,
  pub readonly after: Tree,
  pub readonly before_shapes: List<Shape>,
  pub readonly after_shapes: List<Shape>,
}

// Numbers are handed out by a table and not by hashing, so different subtrees can't collide.
type Catalog { words: Map<Text, Int> = Map(), shapes: Map<List<Int>, Shape> = Map() }

fn Catalog.word(edit self, word: Str) -> Int {
  next = @words.size
  @words.get_or_insert(word, next)
}

fn Catalog.shapes_of(edit self, tree: Tree) -> List<Shape> {
  var shapes = List.filled(tree.size(), 0)
  for id in reverse 0..tree.size() {
    var key: List<Int> = [@word(tree.row(id).kind), @word(tree.row(id).value)]
    for child in tree.children(id) { key.extend([@word(tree.row(child).field), shapes[child]]) }
    next = @shapes.size
    shapes[id] = @shapes.get_or_insert(key, next)
  }

  shapes
}

pub fn Versions.new(take before: Tree, take after: Tree) -> Versions {
  var catalog = Catalog {}
  before_shapes = catalog.shapes_of(before)
  after_shapes = catalog.shapes_of(after)
  Versions { before, after, before_shapes, after_shapes }
}

pub fn Versions.are_identical(self, before: Id, after: Id) -> Bool {
  @before_shapes[before] == @after_shapes[after]
}
