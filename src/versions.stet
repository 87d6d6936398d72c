// The old and the new code, each as a tree with a number for each subtree, its *shape*. Two
// subtrees have the same shape just when they're identical, apart from which field of its parent
// each one fills.
import ./tree { Id, Tree, root }

pub type Shape = Int

// The shapes are those of the subtree at `top`, which is usually the whole tree.
pub type Version { pub readonly tree: Frozen<Tree>, top: Id = root, shapes: List<Shape> }

// The shapes of one version can only be compared with those of the other.
pub type Versions { pub readonly before: Version, pub readonly after: Version }

pub fn Version.shape(self, id: Id) -> Shape { @shapes[id - @top] }

// Returns the shapes of all the nodes in a subtree.
pub fn Version.shapes_in(self, top: Id) -> [Shape] { @shapes[top - @top..@tree.end(top) - @top] }

// Returns the shapes of a branch's condition and then of its own statements.
pub fn Version.branch_shapes(self, branch: Id) -> List<Shape> {
  @tree.own_part(branch).map(id => @shape(id))
}

// Returns what has to be the same for siblings to be unchanged: each one's field and its shape.
pub fn Version.keys(self, ids: [Id]) -> List<(Text, Shape)> {
  ids.map(id => (@tree.row(id).field, @shape(id)))
}

// All that a block has before its body. Its parts have no fields unless the detail is `exact`.
pub data Heading { kind: Text, name: Text, parts: List<(Text, Shape)> }

// How closely two headings are compared.
pub type Detail =
  | exact      // `def f(a, b)` differs from `def f(a, *, b)`, where `b` fills another field
  | any_field  // the same parts in the same order will do
  | quoted     // the same, but a row doesn't quote decorators, or the `except*` of a `try`

pub fn Version.heading(self, block: Id, detail: Detail = :any_field) -> Heading {
  row = @tree.row(block)
  var parts = List<(Text, Shape)>()
  for id in @tree.heading_parts(block) {
    field = @tree.row(id).field
    if detail == :quoted and (row.kind == "Try" or field == "decorator_list") { continue }
    parts.push((if detail == :exact { field } else { "" }, @shape(id)))
  }

  Heading { kind: row.kind, name: row.value, parts }
}

// Numbers are handed out by a table and not by hashing, so different subtrees can't collide.
type Catalog { words: Map<Text, Int> = Map(), shapes: Map<List<Int>, Shape> = Map() }

fn Catalog.word(edit self, word: Str) -> Int {
  next = @words.size
  @words.get_or_insert(word, next)
}

// Gives shapes to a subtree's nodes, for which the hidden names are all alike.
fn Catalog.version_of(
  edit self,
  take tree: Frozen<Tree>,
  top: Id = root,
  hidden: Set<Text> = Set(),
) -> Version {
  var shapes = List.filled(tree.subtree_size(top), 0)
  for id in reverse top..tree.end(top) {
    row = tree.row(id)
    is_hidden = tree.has_name(id) and hidden.has(row.value)
    var key: List<Int> = [@word(row.kind), if is_hidden { -1 } else { @word(row.value) }]
    for child in tree.children(id) {
      key.extend([@word(tree.row(child).field), shapes[child - top]])
    }

    next = @shapes.size
    shapes[id - top] = @shapes.get_or_insert(key, next)
  }

  Version { tree, top, shapes }
}

fn names_in(tree: Tree, top: Id) -> Set<Text> {
  var names = Set<Text>()
  for id in top..tree.end(top) {
    if tree.has_name(id) { names.add(tree.row(id).value) }
  }

  names
}

pub fn Versions.new(take before: Tree, take after: Tree) -> Versions {
  var catalog = Catalog {}
  Versions {
    before: catalog.version_of(Frozen.of(before)),
    after: catalog.version_of(Frozen.of(after)),
  }
}

pub fn Versions.are_identical(self, before: Id, after: Id) -> Bool {
  @before.shape(before) == @after.shape(after)
}

fn Version.narrowed_to(self, top: Id) -> Version {
  Version { tree: @tree, top, shapes: @shapes_in(top) }
}

// Returns the same trees, with shapes for just two subtrees. Those are as they'd be if the names
// that only one of the two has were all the same.
pub fn Versions.without_renames(self, before: Id, after: Id) -> Versions {
  old_names = names_in(@before.tree, before)
  new_names = names_in(@after.tree, after)
  if old_names.has_all(new_names) or new_names.has_all(old_names) {
    return Versions { before: @before.narrowed_to(before), after: @after.narrowed_to(after) }
  }

  var catalog = Catalog {}
  Versions {
    before: catalog.version_of(@before.tree, before, old_names.difference(new_names)),
    after: catalog.version_of(@after.tree, after, new_names.difference(old_names)),
  }
}
