// Finds the unmatched functions and classes that kept their kind, their name and their scope. One
// that shares all three with another in its own version has no namesake.
import ./lists
import ./matching { Matching }
import ./tree { Id, Tree }
import ./versions { Versions }

// The scope is the definition around it, or else the root.
data ScopedName { scope: Id, kind: Text, name: Text }

pub type Namesakes { waiting: Deque<(ScopedName, Id)>, new_definitions: Map<ScopedName, Id> }

fn definitions_by_name(tree: Tree, partners: [Id?]) -> Map<ScopedName, Id> {
  lists.unique_by(tree.ids(), id => {
    if tree.category(id) != :definition or partners[id] is not none { return none }
    row = tree.row(id)
    ScopedName { scope: tree.enclosing_definition(id), kind: row.kind, name: row.value }
  })
}

pub fn Namesakes.new(versions: Versions, matching: Matching) -> Namesakes {
  var waiting = Deque<(ScopedName, Id)>()
  for name, id in definitions_by_name(versions.before.tree, matching.in_after) {
    waiting.push_back((name, id))
  }

  new_definitions = definitions_by_name(versions.after.tree, matching.in_before)
  Namesakes { waiting, new_definitions }
}

// Returns the next two namesakes whose scopes are paired in `scopes`. Outer ones come first, so a
// caller that pairs two classes there goes on to get their methods.
pub fn Namesakes.next_pair(edit self, scopes: Matching) -> (Id, Id)? {
  while @waiting.pop_front() is some((name, before)) {
    scope = scopes.in_after[name.scope] else continue
    if @new_definitions.get(ScopedName { ..name, scope }) is some(after) { return (before, after) }
  }

  none
}
